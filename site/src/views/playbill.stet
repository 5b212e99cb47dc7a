// The wish that's being tried. It hangs over the salon, whichever leaf is open.
import ../programme
import ../rules/attempt { Attempt }
import ../show
import ../wording
import ./history { Doodle }

pub view Playbill(attempt: Attempt) {
  live is_telling = attempt.trip is :under_way

  <section class="playbill" aria-label="The wish">
    <Doodle sentence={attempt.wish.sentence()}/>
    <p class="billing">
      <small>"{attempt.wish.customer.title}’s wish"</small>
      <b id="moves-left" aria-live="polite">{wording.moves_left(attempt)}</b>
      <b id="wished">{attempt.wish.sentence().text()}</b>
    </p>
    <div class="buttons">
      <button
        id="tell"
        class="primary"
        on.click={
          programme.close_trace()
          show.set_telling(not @is_telling)
        }
      >
        if @is_telling { "Stop" } else { "Tell it" }
      </button>
      <button disabled={@is_telling} on.click={show.take_up(attempt.wish)}>"Start again"</button>
      <button on.click={show.leave_wish()}>"Leave"</button>
    </div>
  </section>
}
