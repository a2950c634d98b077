// The director's desk, with the script beside the plan.
import extra/panes { Pane, Panes }
import extra/zoomable { Zoom, Zoomable }
import extra/zoomable/zoom { Extent }
import ../state/document
import ../state/pointers
import ./caption { Caption }
import ./details { Details }
import ./plan { Plan }
import ./prompt_book { PromptBook }
import ./symbols
import ./timeline { Timeline }

const layout = [
  Pane { label: "Script", size: 380, least: 280 },
  Pane { label: "Plan", least: 360 },
  Pane { label: "Details", size: 350, least: 300, most: 640 },
]

// The three panes need this many pixels.
const wide_from = 960

pub view Desk() {
  var width = Window.size().0

  task follow_window {
    loop {
      await Window.wait_for(["resize"])
      now = Window.size().0
      if (now >= wide_from) != (@width >= wide_from) { document.keep_typing() }
      @width = now
    }
  }

  if @width >= wide_from {
    <SideBySide/>
  } else {
    <div class="stacked"><Theater/><PromptBook/><Timeline/><Details/></div>
  }
}

view SideBySide() {
  <div class="desk">
    <Panes panes={layout}>
      view pane(index) {
        match index {
          0 => <PromptBook/>
          1 => <Theater/>
          else => <Details/>
        }
      }
    </Panes>
    <Timeline/>
  </div>
}

view Theater() {
  var zoom = Zoom.new()
  live closest = 4.0 * symbols.scale_for(document.saved.house.room())

  // A plan that's taken away never hears its fingers lift.
  task start_with_no_fingers { pointers.forget_fingers() }

  fn follow_pinch(event: PointerEvent) {
    motion = pointers.follow_pinch(event) else return
    @zoom.follow(
      motion,
      Extent.new(event.width, event.width),
      Extent.new(event.height, event.height),
      @closest,
    )
  }

  <section class="theater" aria-label="Theater">
    <Caption/>
    <div
      class="floor"
      class.pinching={pointers.is_pinching}
      on.pointermove={follow_pinch(event)}
      on.pointerup={pointers.lift(event)}
      on.pointercancel={pointers.lift(event)}
      on.pointerleave={pointers.lift(event)}
    >
      <Zoomable
        label="Plan"
        fills={true}
        zoom={edit @zoom}
        most={@closest}
        on.pointerdown={pointers.press_frame(event)}
      >
        <Plan zoom={@zoom.scale}/>
      </Zoomable>
    </div>
  </section>
}
