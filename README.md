# Heard Under the Dryers

This page is a toy about gossip, drawn in felt-tip on a canvas. Forty customers sit under roaring hoods in a salon as grand as an opera house. A story travels from chair to chair, getting misheard and improved, and whatever chair 40 hears really happens in the street. You can watch, meddle with the seats and dryers, or try to grant a customer's wish.

## Running it

The page is written in Stet, whose pages are experimental.

    stet run --watch    # serves it at http://127.0.0.1:8080 (needs Node 22.15 or later)
    stet prove          # proves the claims
    stet test           # runs the tests (the page's need Chromium)
    stet test --scripts # also resets the graphics (needs Python 3)
    stet release        # writes the site to site/dist

## An example

1. Type `stet run --watch`, and open http://127.0.0.1:8080. The panel beside the salon is the *programme*, and its four tabs are its *leaves*.
2. Click **Wishes**, and then **Try Vera’s wish**. She wants chair 40 to hear "The bear has bought nine goats."
3. Click **Tell it**. "The mayor has bought a coat" sets off along the row, and 23 seconds later "The bear has bought nine boats" comes true. The programme shows that Yuki misheard "goats" as "boats".
4. Click **Salon**, choose **35. Yuki** in the list at the top, and click **Lift the hood**.
5. Click **Tell it** again. This time a bear with nine goats sails past the window, and Vera gets a rosette.
6. Click **Town**, and then **The bear has bought nine goats**, to trace it back to the coat.

## How far to trust it

Each subject below gives its rules in two lists. A rule that's **proved** holds for every input. The others are **only tested**. A few things are also [checked as it runs](#what-is-checked-as-it-runs).

Three jobs are only tested, even for a proved rule:

- That a click, tap, drag or button acts on what was aimed at, and does nothing else.
- That the canvas and the programme show what the rules worked out, and that the clock moves a story along.
- That things are saved rightly, and read back.

The claims in show.stet and app.stet rely on Stet's proofs about pages, which are experimental too.

## The gossip

One story goes round at a time. It starts as a *dull truth*, and each pass along the row is a *trip*. What a customer *hears* is the story with her own change in it, even if that's an exaggeration, and to make a change is to *slip*.

These are proved:

- A story begins in chair 1 with no exaggeration in it, and moves one chair at a time. It stays with the chair, and whoever sits there at that moment tells it. So a customer who is moved further along hears it again.
- Every change is a single step, of the teller's own kind. She swaps one word for one that sounds like it, or exaggerates one thing.
- Nobody slips under a lifted hood. Nor does anyone in chair 1, who sees the news first hand.
- With the same luck, turning a customer's dryer up never prevents her slip.
- Whatever chair 40 hears comes true. That very story joins the town, once, as the newest thing there, and nothing else ever joins.
- Chair 1 then sees it and starts talking, and the story keeps its whole history. Exaggerations never shrink, so after its third trip it's old news, and a fresh truth starts instead.
- The surtitles are given only a teller and words from the story's history.
- Each customer who changed the story on the trip being shown gets one tag. If she changed it twice, it's for the change that's nearest to the telling being shown.

These are only tested:

- Customers slip at the odds on their cards. One who has nothing to mishear or exaggerate passes the story on as it is.
- Two words sound alike if they differ in just one of their start, vowel and end, which are spelled by hand. They're compared as they're spoken in that sentence, but for a plural's ending. So "mice" can be taken for "moose", but "houses" and "geese" can't be misheard.
- An exaggeration goes up one rung, as from five to nine. In chair 40 it goes straight to the top, which is the reason to move Dame Hyperbola there.
- The page never says that a customer heard something that she didn't. The bubble changes as it arrives, but on a paused page it agrees with the surtitle and the programme. The line above the surtitle names the teller, announces a parade, or says how a wish stands.
- "Mention it", on the Gossip leaf, starts a dull truth of your own. "Get them talking", on a trace, sends anything in the street round again.
- A newcomer's first story has fixed luck, and otherwise follows the same rules. If the salon is left alone, the mayor's coat becomes a bear with nine boats.

## The salon

Click a hood to lift it, or a dial to turn its dryer from purr to roar to gale. Drag one customer onto another to swap their seats, and click a face to see her card. The Salon leaf does all of that too, and can move the worst exaggerator to the end.

These are proved:

- Setting a dial or a hood changes nothing else.
- Swapping seats never loses or doubles anyone, and a dryer's settings stay with its chair.
- Your salon is put back only after a yes to that very question, or if the saved one can't be read.

This is only tested:

- A yes to "Put the salon back as it was" restores every seat, dial and hood, and leaves the town and the story alone. Cancel or Escape changes nothing.

## The town

Something that comes true is a *happening*. It parades past the window, and then settles on one of 15 plots on the ground, or one of 7 in the sky if it flies. The Town leaf lists them all.

These are proved:

- An arrival pushes something out only when there's no room on the ground, or in the sky if it flies. Then just the oldest unpinned thing there leaves.
- The street is swept only after a yes. A sweep takes everything that isn't pinned.

These are only tested:

- "Sweep the street" is offered only when something isn't pinned. Its question always says that pins stay, since another tab may pin something while it's being asked.
- The pale houses and hills were always there, so clicking them just opens the Town leaf.

## Pins

"Pin it", on a trace or beside an entry on the Town leaf, keeps a happening in town until "Unpin it". It's traced and talked about like any other.

These are proved:

- A pinned happening stays on its own plot through any arrival or sweep. An arrival has no pin, even if it grew out of a pinned story.
- Pinning or unpinning changes nothing in the town but that one happening's pin. It's as old as it ever was, and a twin or a later tenant of its plot is left alone.
- There can be 14 pins on the ground and 6 in the sky, so that whatever chair 40 hears always has somewhere to go. A pin is refused only if it would be one too many, or if its happening has left town.
- A change of pins, from this tab or another, leaves the story, its parade, a pause, an ovation, a wish and the salon as they were. So it costs no move.

These are only tested:

- A refusal gives its reason. Pinning is allowed during a wish's trip, and leaves a trace open.
- The drawing pin is part of its happening's picture, stuck in the prop between the doer and the heap. So it's in the parade and the close-up too, and a click on it traces that happening.

## Tracing

Click anything in the street to trace it. The gossip waits while the bubble runs backward through the culprits, and the programme lists every teller.

These are proved:

- A trace goes through each teller, in order, from the latest version back to the dull truth. It has every change, even one that was undone later.
- It blames nobody for words that she didn't say, or for more than one step, apart from the mishearings in [older saves](#saving).

These are only tested:

- The happening is shown in a close-up, at least twice as wide as on its plot. At every step the culprit, the bubble and the words are seen together, without scrolling.
- The close-up takes the clicks on its own ink, as a parade does. Whatever can be seen round it or through it can be clicked, and the rest can once the trace is closed.
- A trace closes if another tab sweeps its happening away, or pushes it out of town.

## Wishes

The Wishes leaf offers twelve puzzles, to try in any order. Each has a customer, a dull truth, the sentence that she wishes for, and an allowance of one, two or three moves.

Taking one up lends you a newcomer's salon, which waits for "Tell it". Your *moves* are the difference from that salon: one for each lifted hood, one for each dial that's set otherwise, and the fewest swaps that give the seating. So undoing a move refunds it.

These are proved:

- Every wish can be granted within its allowance. The build plays each one's solution through.
- Trying a wish never changes your own salon.
- Every lifted hood and turned dial counts as a move.
- A lent salon is never over its allowance, and can't be meddled with during a trip. A refused move changes nothing.
- A wish's trip keeps the gossip's rules, so it comes true in your own town. It starts from its own truth, and goes round only once.
- Each customer's luck is fixed, and goes with her wherever she sits. So the same arrangement always gives the same trip.
- A rosette is given only when a wish's own trip ends in that very sentence, within the allowance. It's for that wish alone, and a second win keeps the first one's moves.

These are only tested:

- **Moves.** Swaps are counted as the fewest that will do, and nothing is counted twice. The proved rules go by this count. Any move that they allow is let through, and a refusal says why. "Worst exaggerator to the end" is a swap, the other buttons for the whole salon are disabled, and "Start again" clears the moves.
- **The puzzles.** The page's trip ends as the build's does, no allowance could be smaller, and hoods alone will do for just two wishes.
- **Luck.** A customer slips just when her card says so. It gives the quietest dryer at which she does, and her badge has that setting's initial. The badge is spiky if she's set to slip now, and someone who won't slip has none. Vera's wish has the luck of a newcomer's first story, in which Mrs Pring needs no dice, so she gets those that come after Vera's.
- **Hints.** "Hint" is free. It names a move of one fixed solution that hasn't been made yet, or else the first, and doesn't say what to undo. So hints that are followed give it all away. A hint takes the verdict's place, and stays until "Tell it".
- **The trip.** "Hint" and "Start again" are disabled during it. "Stop" abandons it, and leaves nothing to study. It ends when chair 40 hears it, so meddling is allowed again during its parade.
- **Afterward.** The salon waits again with its moves. The verdict, tags and tellers stay through any meddling, until "Tell it" or "Start again".
- **A miss.** It marks the words that differ, and names any that's missing. It doesn't mark "goat" against "goats", since it's the number that's wrong.
- **A win.** The customer wears her rosette, and the leaf shows the first winning moves. The ovation lasts eight seconds, even with Hurry on. A trace ends it, and it stands still for those who prefer less motion.
- **Starting and leaving.** Taking up a wish drops the story that's going round, even a newcomer's first, and drops another wish even during its trip. Taking it up, telling it and stopping it each end a pause. "Leave", "Mention it", "Get them talking" and a reload each bring back your own salon, with any changes from another tab. After "Leave", a fresh truth starts.
- **The invitation.** A newcomer, who opens the page with no town and no rosettes, is invited to try a wish after the first parade. The invitation hangs over the sky until it's answered or Wishes is opened.

## Pointing and tapping

These are proved:

- A click within the unseen frame round a happening finds a happening. Where frames overlap, the nearest ink wins, or the one in front if that's a tie.
- A click on a resting bubble never reaches the chair behind it.

These are only tested:

- Everything in the street can be reached, and so can any chair in view. The proofs take on trust where the frames are, how near the ink is, what the bubble covers and when it's resting.
- A click goes to whatever was pressed. It goes through a bubble that's flying past, or one that covers the road.
- A label beside the mouse says what a click on a hood or a dial would do, who a face is, or what a happening is.
- A finger has to rest on a customer before it can drag her, and she can be dropped behind the bubble. If she's dropped on the programme, or on any panel or button that covers the chairs, she goes back to her seat and no move is spent. The gaps between a phone's floating buttons count as covered.
- A double tap counts once if the first tap moves or replaces what's under the finger. A second that starts within half a second and 30 pixels then does nothing, however long it's held. Any other tap counts, as two quick ones on a dial or a hood do.
- A button whose label changes has been replaced, so a double tap on Pause, "Pin it" or "Tell it" counts once. A mouse follows the rule for double taps only if its first click was on the canvas.
- Everything that the canvas does can be done in the programme by keyboard.

## Small screens

These are all only tested:

- On a phone, a newcomer's first screen has the title, a line on what to do, and Pause, Hurry and Sound. The title and that line hang in the window for as long as the town is empty. If the screen is too short for the salon, the three buttons float over it until it's scrolled.
- On a screen up to 980 pixels wide, the salon shrinks during a trace, to fit beside the list of tellers. The programme's tabs and any wish are put away, and Close goes back to the Gossip leaf. The list keeps up with the bubble until it's touched.
- On such a screen, "Tell it" lowers a leaf that has risen over the chairs, and "Leave" goes to Gossip.

## The pictures

These are proved:

- Any sentence can be drawn, in that working out its marks always finishes without a crash.
- The street, the bubble and the programme each get the whole picture, with nothing on top but a pin.
- A heap has as many things as the sentence says.

These are only tested:

- A picture fills its frame and stays inside it, every step changes it, and surtitles and tags spell their words. Every thing and every doer is tried, but only a sample of whole sentences.
- Nothing in a heap is hidden. A heap of three or more has one large thing at its head, which counts as one of them, so that what it's made of can be told without reading.
- If the browser resets its graphics, every picture comes back by itself within two seconds, even in a pause or a trace. To make that quick, whatever is drawn only once is drawn off the GPU.

## Saving

This is proved:

- Nothing is saved except by an arrival, a sweep, a pin, a rosette or a change to your own salon.

These are only tested:

- Your salon, the town with its pins, and the rosettes are kept in the browser between visits, and tabs share them. A lent salon stays in its own tab. Another tab's arrival or sweep ends a parade.
- Rosettes outlast a sweep, and putting the salon back.
- Older saves still load. A history in one may have "houses" and "mice", or "geese" and "moose", taken for each other. That town keeps its happenings, histories and pins, and the story can go round again. It's proved that no such step is ever added, even to that story.

## What is checked as it runs

- A saved salon or town is checked as it's read. The page starts with a new one if somebody has two chairs, a history has a leap in it other than those older mishearings, a story stopped short of chair 40, two things share a plot, or pins leave no room for an arrival.
- A rosette's trip is made again, both when it's given and when it's read. If a saved one can't be read, or doesn't grant its wish within the allowance, the page starts with none. So the twelve puzzles mustn't change.
- A mentioned sentence has to be dull, a story has to be in chair 39 before it comes true, and one that joins the town or is pointed out has to have reached chair 40.

## Known limits

- The page has only been tried in Chromium, with an emulated touch screen and a GPU that's drawn in software. The two seconds after a reset were measured by hand.
- Whether a goat looks like a goat was judged by eye. The sound is tested only not to break the page, and nobody has listened to it.
- A phone that's held sideways may need scrolling.
- A reload may drop the story that's going round.
- Saves go in the browser's plain storage. Two within milliseconds may lose one, and a killed browser may lose its last minute. Full storage gets just one warning, and a broken save may cost the whole town.
- A tab that was left open from before pins can't save over them, and says that it couldn't save. If that older page is served again, it drops them all when it next saves the town.

## How it's tested

The page's tests run in Chromium, on both floor plans and eight shapes of screen. They click, tap and drag, and read back the programme's lists and the canvas's pixels. They also try reloading, full storage, two tabs at once, and a tab that has missed another's save. After every event, they check that the salon and the town are the ones that were saved, and that the bubble is where it belongs, with the right words.

The town, the badges and the words that sound alike are each compared with a plain model. A script in test/ crashes Chromium's GPU process under the built site, and compares each picture with how it was.

## The code

| In site/src | What's there |
|-|-|
| rules/ | The words, customers, salon, stories, town, wishes and rosettes, with their claims. Who can slip is in hearing.stet |
| art/ | Every picture, as plain lists of marks |
| canvas/ | The felt-tip, and the painting of each frame |
| views/ | The markup. stage.stet has the loop that runs a clock and paints each frame |
| app | The page as a whole, and the claims about what it may change or save |
| show, timing | The running gossip with its clock and its saves, and how long each part lasts |
| tracing | The happening that's being traced, with a clock of its own |
| on_stage, tags | Which telling the canvas shows, what's in the bubble, and who wears which word |
| programme | The open leaf, and the invitation |
| press, taps | One press from start to finish, with any drag, and what makes a double tap |
| pointer, targets | Where the pointer is, and what's under it |
| screen, sound, wording | What suits the screen, the noises, and the page's phrases |

Most tests are beside their code, but pins.tests and plurals.tests go from end to end. They share the steps in visits.tests, the saves in saves.tests, and the reading of felt-tip in reading.tests.

The page uses Stet's look, icons, tabs, dialog and toasts, and the dragging from extra/sortable. It leaves out that package's list, since the seats are on a canvas and swap rather than shift along. It leaves out extra/zoomable, since the whole salon fits and a drag already carries a customer. Toasts only say why meddling or a pin was refused, since the surtitles give the news.
