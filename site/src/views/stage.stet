// The canvas that the salon is drawn on.
import browser
import ../show
import ../art/floor_plan { FloorPlan }
import ../canvas/scene
import ../canvas/easel { Easel }

const narrow_screen = "(max-width: 640px)"

var plan = plan_for_screen()

fn plan_for_screen() -> FloorPlan {
  if Window.matches_media(narrow_screen) { :stacked } else { :horseshoe }
}

task follow_screen {
  loop {
    await Window.wait_for(["resize"])
    @plan = plan_for_screen()
  }
}

fn animate(canvas: HTMLCanvasElement) {
  var picture = scene.Scene(Easel(canvas.get_context("2d") else return))
  var last_frame = await Window.next_frame()
  loop {
    now = await Window.next_frame()

    // A hidden tab gets no frames, so a long gap counts as a short one.
    elapsed = min(now - last_frame, 500) / 1000
    last_frame = now
    show.tick(elapsed)
    scene.paint(edit picture, @plan, elapsed)
  }
}

pub view Stage() {
  <canvas
    id="salon"
    class={@plan.name}
    role="img"
    aria-label="The salon, and the street through its window"
    on.mount={await animate(element)}
  ></canvas>
}
