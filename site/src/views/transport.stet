// The buttons under the salon, which set the pace of the show.
import icons { Icon }
import ../programme
import ../show
import ../sound
import ../tracing

pub view Transport() {
  <div class="transport">
    if tracing.is_open {
      <button class="primary" on.click={programme.turn_to(:gossip)}>
        <Icon name={icons.play}/>"Back to the gossip"
      </button>
    } else {
      <Pace/>
    }
    <button aria-pressed={sound.is_on} on.click={sound.toggle()}>
      <Icon name={if sound.is_on { icons.volume_2 } else { icons.volume_x }}/>"Sound"
    </button>
  </div>
}

view Pace() {
  <button class="pause" on.click={show.toggle_pause()}>
    if show.is_paused {
      <Icon name={icons.play}/>"Play"
    } else {
      <Icon name={icons.pause}/>"Pause"
    }
  </button>
  <button aria-pressed={show.is_hurried} on.click={show.toggle_hurry()}>
    <Icon name={icons.fast_forward}/>"Hurry"
  </button>
}
