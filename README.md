# Heard Under the Dryers

Forty customers sit under roaring hoods in a salon as grand as an opera house, all drawn in felt-tip on a canvas. Gossip travels from chair to chair as a doodle, getting misheard and improved, and whatever the last chair hears really happens in the street.

It's written in Stet, whose pages are experimental, and it has only been tried in Chromium.

    stet run --watch    # serves it at http://127.0.0.1:8080 (needs Node 22.15 or later)
    stet prove          # proves the claims
    stet test           # runs the tests (the page's need Chromium)
    stet release        # writes the site to site/dist

## How to meddle

- **Click a hood** to lift it, and that customer hears perfectly. **Click a dial** to turn a dryer from purr to roar to gale.
- **Drag a customer** onto another to swap their seats. With a finger, rest on the customer first. **Click a face** to learn who it is, and what they get wrong.
- **Click anything in the street.** The gossip waits while the bubble runs backward through the culprits, and the programme lists every teller back to the dull truth.
- In the programme beside the salon, **Gossip** lets you mention a dull truth of your own, **Salon** moves the worst exaggerator to the end, and **Town** lists the consequences. Everything that the canvas does can be done there by keyboard.

The salon and the town are kept in your browser between visits.

## The rules that it keeps

These are proved:

- **Every change is a single step.** In any story, each telling is the same as the one before, or has one word swapped for one that sounds like it, or has one thing exaggerated. Every story begins with a sentence that has no exaggeration in it.
- **A particular customer makes it.** A story moves one chair at a time, and the teller is whoever sits there at that moment. Swapping seats never loses or doubles anyone.
- **A lifted hood changes nothing.** With the same luck, a louder dryer never prevents a mistake.
- **Whatever the last customer hears comes true.** That very story joins the town when it reaches chair 40, and no earlier chair changes the town. A newcomer pushes something out only if there's no room left, and then only what was on its plot.
- **A trace has no gaps.** It runs from the latest version to the dull truth, and blames nobody for more than one step, or for words that they didn't say.
- **Any sentence can be drawn.** Working out its felt-tip marks always finishes and never panics, and a heap has as many copies of its thing as it's asked for.

These are only tested:

- Which words sound alike. Each is spelled by hand as a start, a vowel and an end, and two are alike if just one of those differs.
- That customers do make mistakes, of their own kind and at the odds on their cards.
- That every step changes the picture, and that a picture's heap is the one in its sentence.
- The list of those who passed a story on unchanged.
- All of the page: what reaches the canvas (by a few of its pixels), what a click lands on, dragging, the programme's lists, saving, and two tabs at once.

Whether a goat looks like a goat was judged by eye. The sound is tested only not to break the page, and nobody has listened to it.

## Where the brief was silent

- A newcomer's first story has fixed luck, so if the salon is left alone, the mayor's coat does become a bear with nine boats. It follows the same rules as any other.
- Chair 1 starts every story, and is the one who sees it come true, so that dryer makes no difference.
- One story goes round at a time. Exaggerations never shrink, so after three trips it's old news, and a fresh truth starts. "Get them talking" sends anything in the street round again.
- An exaggeration goes up one rung, as from five to nine. In the last chair it goes straight to the top, which is the reason to move Dame Hyperbola there. An exaggerator who has nothing left to exaggerate passes the story on as it is.
- A dryer's settings stay with its chair.
- The town has room for 15 things on the ground and 7 in the sky. After that the oldest leaves.
- The pale houses and hills were always there, so clicking them just opens the list of what wasn't.

## The code

| In site/src | What's there |
|-|-|
| rules/ | The words, customers, stories and town, with their claims |
| art/ | Every picture, as plain lists of marks |
| canvas/ | The felt-tip, and the painting of each frame |
| show, programme, pointer | The state: the running gossip, what's open beside it, and hovers and drags |
| views/ | The markup |

It uses Stet's look, icons, tabs and dialog, and the dragging from extra/sortable. It leaves out that package's list, since the seats are on a canvas and swap rather than shift along. It leaves out extra/zoomable, since the whole salon fits and a drag already carries a customer, and toasts, since the surtitles give the news.
