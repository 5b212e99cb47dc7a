// The wish that's being tried. It hangs over the salon, whichever leaf is open.
import ../programme
import ../rules/attempt { Attempt }
import ../rules/customers { Customer }
import ../rules/moves { Move }
import ../show
import ../wording
import ./history { Doodle, Words }

pub view Playbill(attempt: Attempt) {
  var hint: Move? = none
  live is_telling = attempt.trip is :under_way

  <section class="playbill" aria-label="The wish">
    <Doodle sentence={attempt.wish.sentence()}/>
    <p class="billing">
      <small>"{attempt.wish.customer.title}’s wish"</small>
      <b id="moves-left" aria-live="polite">{wording.moves_left(attempt)}</b>
      <b id="wished">{attempt.wish.sentence().text()}</b>
    </p>
    <p id="note" role="status">
      if @hint is some(move) {
        <b>"One move of a solution: "</b>
        {wording.move(move, Customer.all)}
      } else {
        <Verdict attempt={attempt}/>
      }
    </p>
    <div class="buttons">
      <button
        id="tell"
        class="primary"
        on.click={
          @hint = none
          programme.set_telling(not @is_telling)
          Window.scroll_to("top")
        }
      >
        if @is_telling { "Stop" } else { "Tell it" }
      </button>
      <button disabled={@is_telling} on.click={@hint = attempt.wish.hint(attempt.salon)}>
        "Hint"
      </button>
      <button disabled={@is_telling} on.click={show.take_up(attempt.wish)}>"Start again"</button>
      <button on.click={programme.leave_wish()}>"Leave"</button>
    </div>
  </section>
}

view Verdict(attempt: Attempt) {
  match attempt.trip {
    :untold => "Badges show who slips at Purr, Roar or Gale. The spiky ones are set to. Meddle, and then tell it."
    :under_way => "It's on its way to chair 40…"
    :told(_) if attempt.is_granted() => <b>"Bravo! The wish is granted."</b>
    :told(story) => {
      (heard, missed) = (story.latest().said, attempt.missed_slots())
      <b>"A miss: "</b>
      <Words sentence={heard} marked={missed}/>

      // A word that was never said can't be marked where it stands.
      for i, slot in missed.filter(slot => heard.word(slot).is_empty()) key i {
        if i == 0 { " Missing: " } else { ", " }
        <mark>{attempt.wish.sentence().word(slot)}</mark>
      }
    }
  }
}
