import browser
import widgets/dialog
import widgets/tabs
import widgets/toasts
import ./art/lettering { written }
import ./art/sketch { Sketch, placed }
import ./canvas/easel { Easel }
import ./canvas/felt_tip
import ./press
import ./programme
import ./rules/attempt { Attempt }
import ./rules/gossip { Gossip }
import ./rules/moves
import ./rules/rosettes { Rosettes }
import ./rules/salon { Salon }
import ./rules/town { Town }
import ./show
import ./tracing
import ./views/gossip_panel { GossipPanel }
import ./views/playbill { Playbill }
import ./views/salon_panel { SalonPanel }
import ./views/stage { Stage }
import ./views/town_panel { TownPanel, TracePanel }
import ./views/transport { Transport }
import ./views/wishes_panel { WishesPanel }

// Nothing on the page can add to a town, except by telling a story to the last chair.
claim never uses Town.welcome except [Gossip.advance]

// The town on show is swapped only for the saved one, which is swept only if the visitor agrees.
claim never uses Gossip.new except [show.opening_gossip]
claim never uses Gossip.come_true_in except [show.come_true]
claim never uses Gossip.replace_town except [show.show_town]
claim never uses show.show_town except [show.show_saved_town]
claim never uses Town.new except [show.saved_town]
claim never uses Town.sweep except [show.sweep_street]
claim never uses Town.set_pinned except [show.set_pinned]
claim before show.sweep_street() { dialog.confirm returned true }

// The salon is never put back without a yes to that very question.
claim before show.put_salon_back() { dialog.confirm(title: "Put the salon back?") returned true }
claim never uses Salon.new except [show.put_salon_back, show.saved_salon, moves.salon_after]

// That last one is only for lending, and for counting moves.
claim never uses moves.salon_after except [Attempt.new, moves.moves_to]

// Nothing but the end of a wish's trip gives a rosette.
claim never uses Rosettes.award except [show.judge_wish]

// The town and the salon on show follow the saved ones, so a save could get around those rules.
claim never uses Storage.set except [
  show.come_true,
  show.sweep_street,
  show.set_pinned,
  show.change_own_salon,
  show.judge_wish,
]

// The browser may wipe any canvas, so nothing is drawn but by those who see that it's drawn again.
claim never uses felt_tip.draw except [felt_tip.draw_alone, easel.cut_out, Easel.draw]

view Page() {
  <main
    id="top"
    class="light"
    class.tracing={tracing.is_open}
    class.wishing={show.attempt is not none}
    on.mount={press.watch()}
    on.pointerdown={press.begin_elsewhere(event)}
    on.keydown.escape={if press.carried is none { programme.close_trace() } else { press.let_go() }}
  >
    <div class="stage">
      if show.attempt is some(attempt) {
        <Playbill key={attempt.wish} attempt={attempt}/>
      } else if show.gossip.town.happenings.is_empty() and not programme.is_inviting {
        <Welcome/>
      }
      <div role="img" aria-label="The salon, and the street through its window"><Stage/></div>
      if programme.is_inviting { <Invitation/> }
      <Transport/>
    </div>
    <Programme/>
    <dialog.ConfirmDialog/>
    <toasts.ToastList/>
  </main>
}

// A phone's programme is below its first screen, so this hangs in the sky while the town is empty.
view Welcome() {
  <header class="welcome">
    <Title/>
    <p>
      <b>"Whatever chair 40 hears comes true."</b>
      " Tap a hood, a dial or a face to meddle. Then tap what turns up here to trace it."
    </p>
  </header>
}

view Invitation() {
  <div class="invitation" role="status">
    <p><b>"Now do it on purpose."</b>" Twelve customers have a wish."</p>
    <div class="buttons">
      <button
        class="primary"
        on.click={
          programme.turn_to(:wishes)
          Window.focus("try-goats")
        }
      >
        "Try a wish"
      </button>
      <button on.click={programme.drop_invitation()}>"Not now"</button>
    </div>
  </div>
}

view Programme() {
  <aside class="programme" class.raised={programme.is_raised}>
    <Title/>
    <tabs.Tabs
      id="leaves"
      aria-label="Programme"
      items={programme.Leaf.all}
      selected={programme.leaf}
      on.select={programme.turn_to(value)}
    >
      view label(leaf) { {leaf.label} }
    </tabs.Tabs>
    <tabs.Panel id="leaves">
      match programme.leaf {
        :gossip => <div class="panel"><GossipPanel/></div>
        :salon => <div class="panel"><SalonPanel/></div>
        :town => if tracing.traced is some(happening) {
          <div class="panel" key={happening.plot}><TracePanel happening={happening}/></div>
        } else {
          <div class="panel"><TownPanel/></div>
        }
        :wishes => <div class="panel" key={show.attempt?.wish}><WishesPanel/></div>
      }
    </tabs.Panel>
  </aside>
}

fn title_lettering() -> Sketch {
  placed(written("Heard under", 25, ink: :wine), 0, -21, tilt: -0.025)
    + placed(written("the dryers", 30, ink: :teal), 0, 19, tilt: -0.025)
}

view Title() {
  <h1>
    <canvas
      width="600"
      height="180"
      role="img"
      aria-label="Heard Under the Dryers"
      on.mount={felt_tip.draw_alone(element, title_lettering(), 300)}
    ></canvas>
  </h1>
}
