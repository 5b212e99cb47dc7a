// The buttons under the salon, which set the pace of the show.
import icons { Icon }
import ../show

pub view Transport() {
  <div class="transport">
    <button class="pause" on.click={show.toggle_pause()}>
      if show.is_paused {
        <Icon name={icons.play}/>"Play"
      } else {
        <Icon name={icons.pause}/>"Pause"
      }
    </button>
    <button aria-pressed={show.is_hurried} on.click={show.toggle_hurry()}>
      <Icon name={icons.fast_forward}/>"Hurry"
    </button>
  </div>
}
