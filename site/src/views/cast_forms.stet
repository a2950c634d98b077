import ../rules/cast
import ../rules/cue_sheet
import ../rules/openings
import ../state/document
import ../state/selection
import ./controls { PickedForm, PostureChoice, Slider }

pub view CastList() {
  <div class="roster">
    for track in document.played.tracks key track.actor.name {
      actor = track.actor
      <button
        class="plain actor-{document.color_of(actor.name)}"
        aria-label="Edit {actor.name}"
        on.click={selection.pick(:actor(actor.name))}
      >
        {actor.name}<small>"{actor.height} cm, {track.walks.size.with_noun("move")}"</small>
      </button>
    }
  </div>
  <NewActor/>
}

view NewActor() {
  var typed = ""
  live name = openings.tidy_name(@typed)
  live is_taken = document.saved.actor_index(@name) is not none

  fn add() {
    joining = @name
    document.change(scene => scene.add_actor(joining))
    @typed = ""
  }

  <form class="one-line" on.submit={add()}>
    <input
      aria-label="A silent part"
      placeholder="A silent part"
      maxlength="30"
      value={edit @typed}
    />
    <button disabled={@name.is_empty() or @is_taken}>"Add"</button>
  </form>
  if @is_taken { <small>"{@name} is already in the cast."</small> }
}

pub view ActorForm(name: Str) {
  index = document.scene.actor_index(name) else return
  actor = document.scene.cast[index]

  <div class="actor-{document.color_of(name)}">
    <PickedForm
      title={name}
      removal={if document.saved.has_lines(name) { none } else { "Remove this actor" }}
    >
      <Slider
        label="Height"
        amount={actor.height}
        least={cast.shortest}
        most={cast.tallest}
        on.slide={document.try_out(it => it.cast[index].height = value)}
      />
      <PostureChoice
        label="At the start"
        chosen={actor.opening.posture}
        on.choose={document.change(it => it.cast[index].opening.posture = value)}
      />
      <small>
        "Begins {cue_sheet.place_name(document.scene, actor.opening.at)}. To change that, pick Opening places at the top of the script, and drag."
      </small>
    </PickedForm>
  </div>
}
