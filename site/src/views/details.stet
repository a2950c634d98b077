// The pane beside the plan. Under the view from a seat, it has a form for what's picked.
import widgets/tabs
import ../state/selection
import ./cast_forms { ActorForm, CastList }
import ./furniture_forms { FurnitureList, PieceForm }
import ./move_form { MoveForm }
import ./seat_forms { HouseForm, SeatForm }
import ./seat_view { SeatView }
import ./stage_form { StageForm }

table Topic | label: Str {
  cast      | "Cast"
  furniture | "Furniture"
  seats     | "Seats"
  stage     | "Stage"
}

var topic = Topic.cast

pub view Details() {
  <aside class="details" tabindex="-1">
    <SeatView/>
    match selection.picked {
      some(:mark(name, cue)) => <MoveForm key={(name, cue.line, cue.word)} name={name} cue={cue}/>
      some(:actor(name)) => <ActorForm key={name} name={name}/>
      some(:piece(index)) => <PieceForm key={index} index={index}/>
      some(:seat(index)) => <SeatForm index={index}/>
      none => <Topics/>
    }
  </aside>
}

view Topics() {
  <div class="topics">
    <tabs.Tabs
      id="topics"
      aria-label="Set up"
      items={Topic.all}
      selected={@topic}
      on.select={@topic = value}
    >
      view label(item) { {item.label} }
    </tabs.Tabs>
    <tabs.Panel id="topics" class="topic">
      match @topic {
        :cast => <CastList/>
        :furniture => <FurnitureList/>
        :seats => <HouseForm/>
        :stage => <StageForm/>
      }
    </tabs.Panel>
  </div>
}
