// What has come true so far, and how any of it came about.
import browser
import widgets/dialog
import ../art/pin { drawing_pin }
import ../art/sketch { fitted }
import ../canvas/felt_tip
import ../on_stage
import ../programme
import ../rules/town { Happening }
import ../screen
import ../show
import ../tracing
import ../wording
import ./history { Doodle, TellingEntry }

pub view TownPanel() {
  <h2>"Out in the street"</h2>
  if show.gossip.town.happenings.is_empty() {
    <p>"Nothing has come true yet. Wait for the gossip to reach chair 40."</p>
  } else {
    <p>
      "Click anything, here or in the window, to find out who started it. Pin it, and it stays."
    </p>
  }
  <ol class="happenings">
    for happening in show.gossip.town.happenings.reversed() key (happening.plot, happening.serial) {
      <li>
        <button class="plain entry" on.click={programme.trace_back(happening)}>
          <Doodle sentence={happening.sentence()}/>
          <span id="happening-{happening.plot}" class="said">{happening.sentence().text()}</span>
        </button>
        if happening.is_pinned { <DrawingPin/> }
        <PinButton happening={happening}/>
      </li>
    }
  </ol>
  if show.gossip.town.has_something_to_sweep() {
    <button on.click={await sweep()}>"Sweep the street"</button>
  }
}

view DrawingPin() {
  <canvas
    class="drawing-pin"
    width="64"
    height="80"
    role="img"
    aria-label="Pinned"
    on.mount={felt_tip.draw_alone(element, fitted(drawing_pin(), 60, 76), 64)}
  ></canvas>
}

// The happening's words describe it, since every entry has a button of this name.
view PinButton(happening: Happening) {
  <button
    class="pin"
    aria-describedby="happening-{happening.plot}"
    on.click={show.set_pinned(happening, not happening.is_pinned)}
  >
    if happening.is_pinned { "Unpin it" } else { "Pin it" }
  </button>
}

fn sweep() {
  detail = "Everything that has come true will be gone for good, except what's pinned. That stays on its plot."
  if await dialog.confirm(
    "Sweep the street?",
    detail: detail,
    accept: "Sweep it",
    is_destructive: true,
  ) {
    show.sweep_street()
  }
}

pub view TracePanel(happening: Happening) {
  var is_browsing = false

  // A narrow screen's surtitles are small, so the list keeps up until the visitor takes it over.
  task follow_trace {
    run while not @is_browsing
    restart on on_stage.link

    await next_draw()
    if screen.is_narrow() { Window.scroll_into_view("telling-{on_stage.link.at}") }
  }

  <h2 id="happening-{happening.plot}">{happening.sentence().text()}</h2>
  <p id="truth">"The dull truth: " <b>{happening.story.truth().text()}</b></p>
  <div class="buttons in-reach">
    <button on.click={programme.close_trace()}>"Close"</button>
    <button
      on.click={
        show.point_out(happening)
        programme.turn_to(:gossip)
      }
    >
      "Get them talking"
    </button>
    <PinButton happening={happening}/>
  </div>
  <ol
    class="history"
    on.pointerdown={@is_browsing = true}
    on.wheel={@is_browsing = true}
    on.focusin={@is_browsing = true}
  >
    for step, link in tracing.links {
      repeaters = happening.story.repeaters(link).reversed()
      <li>
        if not repeaters.is_empty() {
          <p class="repeaters">"Passed on by {wording.names(repeaters)}"</p>
        }
        <button
          id="telling-{link.at}"
          class="plain entry"
          aria-pressed={link == on_stage.link}
          on.click={tracing.stop_at(step)}
        >
          <TellingEntry link={link}/>
        </button>
      </li>
    }
  </ol>
}
