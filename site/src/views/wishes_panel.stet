// The twelve wishes, and how the one that's being tried is going.
import ../rules/wishes { Wish }
import ../show
import ./history { Doodle }

pub view WishesPanel() {
  <h2>"Wishes"</h2>
  <p>"Pick one, and you'll be lent a salon. Meddle until chair 40 hears those very words."</p>
  <ol class="wishes">
    for wish in Wish.all { <Offer wish={wish}/> }
  </ol>
}

view Offer(wish: Wish) {
  <li id="wish-{wish.name}">
    <div class="entry">
      <Doodle sentence={wish.sentence()}/>
      <b>{wish.sentence().text()}</b>
    </div>
    <p><b>"{wish.customer.title}: "</b>{wish.reason}</p>
    <p class="terms">
      "From “{wish.truth().text()}” Allows {wish.allowance.with_noun("move", "moves")}."
    </p>
    <button
      on.click={
        show.take_up(wish)
        Window.focus("tell")
      }
    >
      "Try {wish.customer.title}’s wish"
    </button>
  </li>
}
