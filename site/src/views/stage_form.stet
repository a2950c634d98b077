import ../rules/ground { stage_step }
import ../state/document
import ../state/editing
import ./controls { Dropdown }

pub view StageForm() {
  live stage = document.scene.house.stage

  <Length
    label="Width"
    cm={@stage.width}
    least={ground.narrowest}
    most={ground.widest}
    on.choose={await editing.refit(it => it.stage.width = value)}
  />
  <Length
    label="Depth"
    cm={@stage.depth}
    least={ground.shallowest}
    most={ground.deepest}
    on.choose={await editing.refit(it => it.stage.depth = value)}
  />
  <small>"The stage changes about its center. Whatever waits in the wings stays in them."</small>
}

view Length(label: Str, cm: Int, least: Int, most: Int, on.choose: Int) {
  <Dropdown
    label={label}
    options={List.filled_by(
      (most - least) / stage_step + 1,
      step => meters(least + step * stage_step),
    )}
    chosen={(cm - least) / stage_step}
    on.choose={await on.choose(least + value * stage_step)}
  />
}

fn meters(cm: Int) -> Text {
  if cm % 100 == 0 { "{cm / 100} m" } else { "{cm / 100}.{cm % 100 / 10} m" }
}
