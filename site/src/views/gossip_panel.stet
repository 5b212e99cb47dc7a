// The story that's going round now, and a way to start another.
import ../rules/sentence { Sentence }
import ../rules/words { Deed, Noun }
import ../show
import ./history { History }

// It's kept here, so that a half-made sentence survives a look at another leaf.
var draft = Sentence { who: :cook, deed: :washed, what: :spoon }

pub view GossipPanel() {
  <p>
    <b>"Whatever chair 40 hears comes true."</b>
    " Click a hood to lift it, or a dial to turn it up. Drag a customer to swap seats."
    " Click anything in the street to trace it back."
  </p>
  <form class="mention" on.submit={show.mention(@draft)}>
    "The"
    <select aria-label="Who" value={edit @draft.who}><Nouns/></select>
    "has"
    <select aria-label="Did what" value={edit @draft.deed}>
      for deed in Deed.all.sorted_by(it => it.name) {
        <option value={deed.name}>{deed.name}</option>
      }
    </select>
    "a"
    <select aria-label="To what" value={edit @draft.what}><Nouns/></select>
    <button class="primary">"Mention it"</button>
  </form>
  if show.gossip.is_waiting() {
    <p>"Nothing is going round. The salon is waiting for you to press “Tell it”."</p>
  } else {
    <GoingRound/>
  }
}

view GoingRound() {
  <h2>
    "Going round "
    <small id="progress">
      "Chair {show.gossip.story.chair() + 1}, trip {show.gossip.story.trip()}"
    </small>
  </h2>
  <History story={show.gossip.story}/>
}

view Nouns() {
  for noun in Noun.all.sorted_by(it => it.name) { <option value={noun.name}>{noun.name}</option> }
}
