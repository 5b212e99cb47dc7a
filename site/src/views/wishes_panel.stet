// The twelve wishes, and how the one that's being tried is going.
import browser
import ../art/honours
import ../canvas/felt_tip
import ../programme
import ../rules/attempt { Attempt }
import ../rules/moves { moves_to }
import ../rules/salon { Salon }
import ../rules/wishes { Wish }
import ../show
import ../wording
import ./history { Doodle, History }

pub view WishesPanel() {
  <h2>
    "Wishes granted " <small id="granted">"{show.rosettes.count()} of {Wish.all.size}"</small>
  </h2>
  if show.attempt is some(attempt) {
    <SoFar attempt={attempt}/>
    <h2>"All twelve"</h2>
  }
  <p>"Pick one, and you'll be lent a salon. Meddle until chair 40 hears those very words."</p>
  <ol class="wishes">
    for wish in Wish.all { <Offer wish={wish}/> }
  </ol>
}

view SoFar(attempt: Attempt) {
  <h2>"{attempt.wish.customer.title}’s wish"</h2>
  <p>{attempt.wish.reason}</p>
  <p>"The dull truth: " <b>{attempt.wish.truth().text()}</b></p>
  <p class="terms">
    "Everyone's luck is fixed. A badge shows the quietest dryer at which its wearer slips: "
    <b>"P"</b>"urr, "<b>"R"</b>"oar or "<b>"G"</b>"ale. It's spiky if they're set to slip now."
    " Anyone without one won't slip. In chair 40, an exaggeration goes straight to the top."
  </p>
  if attempt.moves_left() < attempt.wish.allowance {
    <div id="moves-used"><b>"Your moves"</b><Moves salon={attempt.salon}/></div>
  }
  match attempt.trip {
    :untold => {}
    :under_way => <History story={show.gossip.story}/>
    :told(story) => {
      <h2>"The last trip"</h2>
      <History story={story}/>
    }
  }
}

view Moves(salon: Salon) {
  <ul class="moves">
    for i, move in moves_to(salon) key i { <li>{wording.move(move, salon.seating)}</li> }
  </ul>
}

view Offer(wish: Wish) {
  <li id="wish-{wish.name}">
    <div class="entry">
      <Doodle sentence={wish.sentence()}/>
      <b>{wish.sentence().text()}</b>
    </div>
    <p><b>"{wish.customer.title}: "</b>{wish.reason}</p>
    <p class="terms">
      "From “{wish.truth().text()}” Allows {wish.allowance.with_noun("move", "moves")}."
    </p>
    if show.rosettes.get(wish) is some(rosette) {
      <div class="won">
        <canvas
          width="80"
          height="120"
          role="img"
          aria-label="Rosette"
          on.mount={felt_tip.draw_alone(element, honours.rosette(), 54)}
        ></canvas>
        <div><b>"Granted! The winning moves:"</b><Moves salon={rosette.salon}/></div>
      </div>
    }
    <button
      id="try-{wish.name}"
      on.click={
        programme.take_up(wish)
        Window.focus("tell")
        Window.scroll_to("top")
      }
    >
      "Try {wish.customer.title}’s wish"
    </button>
  </li>
}
