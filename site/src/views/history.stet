// A story's history as a list, from its latest version down to the dull truth.
import browser
import ../art/pictures { Picture }
import ../canvas/felt_tip
import ../rules/sentence { Sentence, Slot }
import ../rules/story { Link, Story }
import ../wording

pub view History(story: Story) {
  <ol class="history">
    for link in story.trace() {
      <li><div class="entry"><TellingEntry link={link}/></div></li>
    }
  </ol>
}

pub view TellingEntry(link: Link) {
  <Doodle sentence={link.said}/>
  <span>
    <span class="said">
      <Words sentence={link.said} marked={Slot.all.filter(slot => slot == link.changed_slot())}/>
    </span>
    <small class="blame"><b>{link.teller.title}</b>" {wording.what_they_did(link)}"</small>
  </span>
}

pub view Words(sentence: Sentence, marked: [Slot]) {
  for i, word in sentence.words() key i {
    if i > 0 { " " }
    if word.slot is some(slot) and marked.has(slot) {
      <mark>{word.text}</mark>
    } else {
      {word.text}
    }
  }
  "."
}

// The words are always beside it, so a screen reader can skip it.
pub view Doodle(sentence: Sentence) {
  <canvas
    class="doodle"
    key={sentence.text()}
    width="200"
    height="130"
    aria-hidden="true"
    on.mount={felt_tip.draw_alone(element, Picture.doodle(sentence).sketch(), 200)}
  ></canvas>
}
