// The canvas that the salon is drawn on.
import browser
import ../canvas/easel { Easel }
import ../canvas/scene
import ../pointer
import ../press
import ../screen
import ../show
import ../tracing

fn animate(canvas: HTMLCanvasElement) {
  var picture = scene.Scene(Easel(canvas.get_context("2d") else return))
  var last_frame = await Window.next_frame()
  loop {
    now = await Window.next_frame()

    // A hidden tab gets no frames, so a long gap counts as a short one.
    elapsed = min(now - last_frame, 500) / 1000
    last_frame = now

    // The gossip waits for as long as a trace is open.
    if tracing.is_open { tracing.tick(elapsed) } else { show.tick(elapsed) }
    picture.paint(elapsed)
  }
}

// Whatever a pointer can do here, a keyboard can do in the programme.
pub view Stage() {
  <canvas
    id="salon"
    class={screen.plan.name}
    role="presentation"
    class.pointing={pointer.hovered != :nothing}
    class.carrying={press.carried is not none}
    on.pointerdown={press.begin_on_salon(event)}
    on.touchmove={if press.carried is not none { event.prevent_default() }}
    on.pointermove={pointer.hover(event)}
    on.pointerleave={pointer.leave()}
    on.click={press.act()}
    on.mount={await animate(element)}
  ></canvas>
}
