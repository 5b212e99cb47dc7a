// What has come true so far.
import ../show
import ./history { Doodle }

pub view TownPanel() {
  <h2>"Out in the street"</h2>
  if show.gossip.town.happenings.is_empty() {
    <p>"Nothing has come true yet. Wait for the gossip to reach chair 40."</p>
  }
  <ol class="happenings">
    for happening in show.gossip.town.happenings.reversed() {
      <li>
        <div class="entry">
          <Doodle sentence={happening.sentence()}/>
          <span class="said">{happening.sentence().text()}</span>
        </div>
      </li>
    }
  </ol>
}
