# Heard Under the Dryers

Forty customers sit under roaring hoods in a salon as grand as an opera house, all drawn in felt-tip on a canvas. Gossip travels from chair to chair as a doodle, getting misheard and improved, and whatever the last chair hears really happens in the street.

It's written in Stet, whose pages are experimental, and it has only been tried in Chromium.

    stet run --watch    # serves it at http://127.0.0.1:8080 (needs Node 22.15 or later)
    stet prove          # proves the claims
    stet test           # runs the tests (the page's need Chromium)
    stet test --scripts # also resets the graphics (needs Python 3)
    stet release        # writes the site to site/dist

## How to meddle

- **Click a hood** to lift it, and that customer hears perfectly. **Click a dial** to turn a dryer from purr to roar to gale.
- **Drag a customer** onto another to swap their seats. With a finger, rest on the customer first. Dropped on the programme, or on any panel or button that covers the chairs, she goes back to her seat, and no move is spent. The gaps between a phone's floating buttons count as covered. **Click a face** to learn who it is, and what they get wrong.
- **A double tap counts once** if the first tap moves or replaces what's under the finger. A second that starts there within half a second does nothing, however long it's held. A tap elsewhere or later works as ever, and so do two quick taps on a dial or a hood.
- **Click anything in the street.** It's shown large, and the gossip waits while the bubble runs backward through the culprits, and the programme lists every teller back to the dull truth.
- In the programme beside the salon, **Gossip** lets you mention a dull truth of your own, **Salon** moves the worst exaggerator to the end, and **Town** lists the consequences. Everything that the canvas does can be done there by keyboard.

The salon, the town with its pins, and the rosettes are kept in your browser between visits. If the browser resets its graphics, every picture comes back by itself within two seconds, even in a pause or a trace.

## Pins

**Pin it**, on a trace or beside an entry on the Town leaf, keeps a happening in town, on its own plot. It wears a drawing pin until **Unpin it**, and is traced and talked about like any other.

- **An arrival that needs room** passes over what's pinned. The oldest unpinned thing on the ground leaves, or in the sky if the arrival flies.
- **A pin belongs to that one happening,** and not to its twin, its plot or what its story becomes. If it has already left town, nothing is pinned. Unpinning removes nothing, and the happening is as old as it ever was.
- **"Sweep the street"** leaves what's pinned, and is offered only when something isn't.
- **Pinning isn't meddling.** It costs no move, is allowed during a wish's trip, and doesn't interrupt a story, pause, parade or trace. Tabs share their pins.
- **One plot on the ground and one in the sky can't be pinned,** whichever is the last. So there can be 14 pins below and 6 above, and one more is refused with the reason. With every plot pinned, either a pinned happening would have to leave or what chair 40 hears couldn't come true.

## Wishes

**Wishes** offers twelve puzzles, to try in any order. Each has a customer, a dull truth, the sentence that she wishes for, and an allowance of one, two or three moves, which is the fewest that will do.

- **Taking one up** drops the story that's going round, and lends you a newcomer's salon, which waits. Your own is never changed, and other tabs never get the lent one.
- **The moves used** are the difference from that salon: one for each lifted hood, one for each dial set otherwise, and the fewest swaps that give the seating. So undoing refunds. Meddling that would exceed the allowance changes nothing, and says why. "Worst exaggerator to the end" is a swap, and the other whole-salon buttons are disabled. "Start again" clears the moves, and "Hint" names one move of a solution, free.
- **The luck is fixed,** and goes with the customer, so the same arrangement always gives the same trip. Her card and her badge give the quietest dryer at which she slips.
- **"Tell it"** sends the truth on one trip, during which meddling is refused. "Stop" abandons it. What chair 40 hears comes true in your own town, but doesn't go round again. The exact sentence grants the wish, and a miss marks the words that differ. Then the salon waits again, with its moves, tags and tellers left to study.
- **"Leave", "Mention it", "Get them talking" and a reload** each bring back your own salon, with any changes from another tab. After "Leave", a fresh truth starts.
- **A customer wears a rosette** once her wish's own trip has granted it, and the leaf shows the first winning moves. Rosettes outlast a reload, a sweep and putting the salon back, and tabs share them. If they can't be read, there are none.

A newcomer gets the bear first, and is then invited to try a wish.

## The rules that it keeps

### Proved

The proofs are about the gossip, the salon, the town and the wishes. These are **only tested**, for every rule below:

- **The controls:** that a click, tap, drag or button acts on the thing that was aimed at, and does nothing else.
- **What's shown:** that the canvas and the programme show what the rules worked out, and that the clock moves a story along.
- **Saving:** that the salon, town, pins and rosettes are saved rightly, outlast a reload, and are shared by tabs. It's proved just that nothing saves except an arrival, a sweep, a pin, a rosette or a change to your own salon.

Stet's proofs about a page are experimental, and the claims in show.stet and app.stet rely on them.

#### The gossip

- **Every change is a single step.** A customer repeats the story, swaps one word for one that sounds like it, or exaggerates one thing. Every story begins with no exaggeration in it.
  - Which words sound alike is only tested. Each is spelled by hand as a start, a vowel and an end, and two are alike if just one of those differs. They're compared as they're spoken in that sentence, but for a plural's ending. So "mice" can be taken for "moose", but "houses" and "geese" can't be misheard, and a customer who has nothing to mishear passes the story on.
  - **The one exception is in older saves.** A history may have "houses" and "mice", or "geese" and "moose", taken for each other. That town keeps its happenings, histories and pins, and the story can go round again, which is only tested. No such step is ever added, even to that story.
- **A particular customer makes each change.** A story starts in chair 1 and moves one chair at a time. Whoever sits there at that moment tells it, and makes only their own kind of mistake.
  - That customers do make mistakes, at the odds on their cards, is only tested.
- **A customer whose hood is lifted hears perfectly.** With the same luck, turning a customer's dryer up never prevents their mistake.
- **The surtitles are given only a teller and words from the story's history.**
- **Whatever chair 40 hears comes true.** That very story joins the town, once, as the newest thing there. Nothing else ever joins.

#### The salon

- **Setting a dial or a hood changes nothing else.** Swapping seats never loses or doubles anyone.
- **Your salon is put back only after a yes** to that very question, or if the saved one can't be read.
  - That a yes restores every seat, dial and hood, and leaves the town and the story alone, is only tested.

#### The town and its pins

- **An arrival pushes something out only when there's no room** on the ground, or in the sky if it flies. Then just the oldest unpinned thing there leaves. Pins never take up all of the room.
- **The street is swept only after a yes.** A sweep takes everything that isn't pinned.
- **A pinned happening stays on its own plot** through any arrival or sweep. An arrival has no pin.
- **Pinning or unpinning changes nothing in the town but that happening's pin.** Arrivals are numbered, to tell twins apart. It's refused only if the happening has left, or if a pin would take the last unpinned plot on the ground or in the sky.
- **A change of pins doesn't disturb the show.** The story, a pause, an ovation, a wish and the salon stay as they were.
  - That a trace stays open is only tested.

#### Tracing and drawing

- **A trace goes through each teller,** in order, from the latest version back to the dull truth. It has every change, even one that was undone later, and blames nobody for more than one step (or one of the older mishearings) or for words that they didn't say. A story keeps its whole history when it goes round again.
- **Each customer who changed the story on the trip being shown gets one tag.** If they changed it twice, it's for the change that's nearest to the telling being shown.
- **A click within a happening's frame finds a happening.** Each has an unseen frame round its picture. Where frames overlap, the nearest ink wins, or the one in front if that's a tie.
  - That everything in the street can be reached is only tested. So are where the frames are, including a close-up's, and how near the ink is.
- **A click on a resting bubble never reaches the chair behind it.**
  - What the bubble covers, when it's resting, and that a chair in view can be clicked, are only tested.
- **Any sentence can be drawn.** Working out its felt-tip marks always finishes without a crash. The street, the bubble and the programme each get the whole picture, with nothing on top but a pin. A heap has as many things as the sentence says.
  - How it looks is only tested: that it fills its frame and stays inside, that nothing in a heap is hidden, that every step changes the picture, and that surtitles and tags spell their words. Every thing and every doer is tried, but only a sample of whole sentences.

#### Wishes

- **Every wish can be granted** within its allowance. The build plays each one's solution through.
  - That the page's trip ends the same way, that no allowance could be smaller, and that hoods alone will do for just two, is only tested.
- **A rosette is given only when a wish's own trip ends in that very sentence,** within the allowance. It's for that wish alone, and a second win keeps the first one's moves.
  - That winning does give you the rosette is only tested.
- **A lent salon is never over its allowance,** and can't be meddled with during a trip. A refused move changes nothing.
  - That every other move is let through is only tested.
- **Every lifted hood and turned dial counts as a move.**
  - That swaps are counted, as the fewest that will do, and that nothing is counted twice, is only tested. The three rules above go by this count.
- **Trying a wish never changes your own salon.**
- **A wish's trip keeps the gossip's rules,** and goes round once, from its own truth. Each customer's luck goes with them, wherever they sit.
  - That they slip just when their card says is only tested.

### Checked as it runs

- A saved salon or town is checked as it's read. If somebody has two chairs, a history has a leap in it (other than the older mishearings above), a story stopped short of chair 40, two things share a plot or pins leave no room for an arrival, the page starts with a new one.
- A rosette's trip is made again, both when it's given and when it's read. If a saved one doesn't grant its wish within the allowance, the page starts with none.
- Going from one part to the next, there are checks that a mentioned sentence is dull, that a story is in chair 39 before it comes true, and that one that joins the town or is pointed out has reached chair 40.

### How the page is tested

Its tests run in Chromium. They read back the programme's lists and a few of the canvas's pixels, and they click or tap in the street and drag customers, on both the wide floor plan and the phone's. That includes every plot of a full town, double taps on those and on the buttons of seven screens, and drops on covered chairs. They also try reloading, full storage, two tabs at once, and each way of meddling, pinning or sweeping in a tab that has missed another's save. Apart from the page, a town of twins is compared with a plain model, through random arrivals, pins and sweeps. After each event in any of them, the visitor's salon and the town have to equal the ones that the page has saved, or tried to. Any bubble has to be bound for the story's chair, or else clear of the close-up of what's being traced, which has to be in town. In a pause or a trace, it has to have the current telling's words.

On eight shapes of screen, they check that each step of a trace has its culprit, bubble, surtitle and buttons in sight. They measure a phone's first screen too, and each of the twelve wishes on it.

A script in test/ crashes Chromium's GPU process under the built site, and then wipes every canvas, in a pause, in a trace and on each leaf of a wish. It compares each picture with how it was, and looks for a trail. How long they take to come back was measured by hand, on a GPU that's drawn in software.

Whether a goat looks like a goat was judged by eye. The sound is tested only not to break the page, and nobody has listened to it.

## What the owner has settled

- "Put the salon back as it was" asks first, as sweeping does. A yes restores the seats, dials and hoods, and leaves the town and the story alone. Cancel or Escape changes nothing.
- The page never says that a customer heard something that she didn't. The bubble changes as it arrives, but on a paused page it agrees with the surtitle and the programme.
- A trace shows its happening at least twice as wide as on its plot. At every step the culprit, the bubble and the words are seen together, without scrolling.
- What a heap is made of can be told without reading, and it has as many things as it says.
- On a phone, a newcomer's first screen has the title, a line on what to do, and Pause, Hurry and Sound.
- A reload may drop the story that's going round, and the oldest unpinned happenings may leave a full town.
- A story is old news after its third trip, so nobody talks about what came true then.
- The browser's plain storage is enough. Two saves within milliseconds may lose one, and a killed browser may lose its last minute.
- The bubble may cover the road. A click there goes through it to the street.
- The choices under "In wishes" stand. The twelve puzzles won't change, so a saved rosette may go on being checked by its trip.
- The limit of 14 pins on the ground and 6 in the sky is confirmed, and the choices under "With pins" stand.
- A hint replaces the last verdict until "Tell it", and a phone held sideways may need scrolling.
- One warning of full storage is enough. A broken save may cost the whole town, and a release from before pins may drop them.

## Where the brief was silent

- A newcomer's first story has fixed luck, so if the salon is left alone, the mayor's coat does become a bear with nine boats. It follows the same rules as any other.
- Chair 1 starts every story, and is the one who sees it come true, so that dryer makes no difference.
- One story goes round at a time. Exaggerations never shrink, so after three trips it's old news, and a fresh truth starts. "Get them talking" sends anything in the street round again.
- An exaggeration goes up one rung, as from five to nine. In the last chair it goes straight to the top, which is the reason to move Dame Hyperbola there. An exaggerator who has nothing left to exaggerate passes the story on as it is.
- A dryer's settings stay with its chair, and so does a story that's going round. A customer who is moved further along hears it again.
- A click goes to whatever was pressed. The bubble shields the chairs behind it unless it's flying past, though a customer can be dropped there.
- A second tap is in the same place if it's within 30 pixels. A button whose label changes has been replaced, so a double tap on Pause, "Pin it" or "Tell it" counts once. A mouse follows this rule only if its first click was on the canvas.
- What a customer hears is the story with her own change in it, even if that's an exaggeration.
- A heap of three or more has one large thing at its head, which counts as one of them.
- A trace's close-up takes the clicks on its own ink, as a parade does. Whatever can be seen round it or through it can be clicked, and the rest can once the trace is closed.
- On a screen up to 980 pixels wide, the salon shrinks during a trace, to fit beside the list of tellers. The programme's tabs are put away, and Close goes back to the Gossip leaf. The list keeps up with the bubble until it's touched.
- On a phone, the title and what to do hang in the window for as long as the town is empty. If the screen is too short for the salon, Pause, Hurry and Sound float over it until it's scrolled.
- A trace closes if another tab sweeps its happening away, or pushes it out of town.
- The town has room for 15 things on the ground and 7 in the sky. After that the oldest unpinned one leaves.
- The pale houses and hills were always there, so clicking them just opens the list of what wasn't.

### With pins

- A pin from another tab doesn't interrupt this one either. Another tab's arrival or sweep still ends a parade.
- The question before a sweep always says that pins stay, since another tab may pin something while it's being asked.
- A pin is part of its happening's picture, so it's in the parade and the close-up too, and a click on it traces that happening. It's stuck in the prop, between the doer and the heap.
- A tab that was left open from before pins can't save over them, and says that it couldn't save. If that older page is served again, it drops them all when it next saves the town.

### In wishes

- Mrs Pring needs no luck in a newcomer's first story, so she gets the dice that come after Vera's.
- A trip ends when chair 40 hears it, so meddling is allowed again during its parade.
- The last trip's verdict, tags and tellers stay through any meddling, until "Tell it" or "Start again", though a hint takes the verdict's place. A stopped trip leaves none. "Hint" and "Start again" are disabled during a trip.
- Taking up a wish, telling it and stopping it each end a pause. Taking up another drops the first, even during its trip.
- A hint names a move of one fixed solution that hasn't been made yet, so hints that are followed give it all away. It doesn't say what to undo.
- A miss doesn't mark "goat" against "goats", since it's the number that's wrong. A word that was never said is named as missing.
- A badge has the initial of purr, roar or gale, and is spiky if its wearer is set to slip. Someone who won't slip has none.
- The ovation lasts eight seconds, even with Hurry on. A trace ends it, and it stands still for those who prefer less motion.
- A newcomer is someone who opens the page with no town and no rosettes. The invitation hangs over the sky after the first parade, until it's answered or Wishes is opened. A newcomer who takes up a wish sooner drops the bear.
- On a narrow screen, the wish is put away during a trace, "Tell it" lowers a leaf that has risen over the chairs, and "Leave" goes to Gossip.

## The code

| In site/src | What's there |
|-|-|
| rules/ | The words, customers, stories, town, wishes and rosettes, with their claims |
| art/ | Every picture, as plain lists of marks |
| canvas/ | The felt-tip, and the painting of each frame |
| show, programme, pointer | The state: the running gossip, what's open beside it, and hovers and drags |
| targets, taps, tags | What's under the pointer, which taps to ignore, and who wears which word |
| views/ | The markup |

It uses Stet's look, icons, tabs, dialog and toasts, and the dragging from extra/sortable. It leaves out that package's list, since the seats are on a canvas and swap rather than shift along. It leaves out extra/zoomable, since the whole salon fits and a drag already carries a customer. Toasts only say why meddling or a pin was refused, since the surtitles give the news.
