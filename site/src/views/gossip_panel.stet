// The story that's going round now.
import ../show
import ./history { History }

pub view GossipPanel() {
  <p>"Whatever chair 40 hears really happens in the street."</p>
  <h2>
    "Going round "
    <small id="progress">
      "Chair {show.gossip.story.chair() + 1}, trip {show.gossip.story.trip()}"
    </small>
  </h2>
  <History story={show.gossip.story}/>
}
