import ../rules/cue_sheet { Entry }
import ../rules/script { Cue, Gait, OnWord }
import ../state/document
import ../state/editing
import ../state/playhead
import ./controls { Choice, PickedForm, PostureChoice, TextSetting }
import ./cue_sheets { Prompt }

pub view MoveForm(name: Str, cue: Cue) {
  live found: Entry? =
    cue_sheet.entry_on(document.scene, document.played, try document.played.track_of(name), cue)

  entry = @found else return

  <div class="actor-{document.color_of(name)}">
    <PickedForm title="{name}’s move" removal="Remove this move">
      <Prompt entry={entry}/>
      <Choice
        label="On its word"
        options={OnWord.all.map(it => Text(it.label))}
        chosen={Int(entry.move.on_word)}
        on.choose={editing.change_move(name, cue, move => move.on_word = OnWord.all[value])}
      />
      <Choice
        label="Speed"
        options={Gait.all.map(it => Text(it.label))}
        chosen={Int(entry.move.gait)}
        on.choose={editing.change_move(name, cue, move => move.gait = Gait.all[value])}
      />
      <PostureChoice
        label="And then"
        chosen={entry.move.posture}
        on.choose={editing.change_move(name, cue, move => move.posture = value)}
      />
      <TextSetting
        label="Note"
        text={entry.move.note}
        placeholder="For the actor’s cue sheet"
        on.type={editing.type_note(name, cue, value)}
      />
      <Retie name={name} cue={cue}/>
    </PickedForm>
  </div>
}

view Retie(name: Str, cue: Cue) {
  if playhead.cue is some(target)
      and target != cue
      and document.saved.script.word_at(target) is some(word) {
    if document.saved.script.move_on(target, name) is none {
      <button class="small" on.click={editing.retie(name, cue, target)}>
        "Tie it to “{word}” instead"
      </button>
    } else {
      <small>"{name} already has a move on “{word}”"</small>
    }
  } else {
    <small>"To change its cue, pick another word in the script."</small>
  }
}
