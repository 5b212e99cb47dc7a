# Reviews

The five bugs below have since been fixed, and the owner's answers to the questions are in README.md.

## 2027-01-08, a second look (aba91cc)

Three more bugs, all seen on the built site in Chromium 156. None loses a town, a pin or a rosette. The code hasn't changed since the review below, so its bugs and questions are still open.

### Bugs

**1. "Houses" is misheard as "mice", which sounds nothing like it.**

- Input: take up Granny Pearl's wish, turn the dryers of chairs 22 and 26 to gale, and tell it. Trace what comes true.
- Right answer: a word that sounds like "houses", or no change. SPEC.md says that every change is a similar-sounding word or an exaggeration. README.md calls two words alike if just one of their start, vowel and end differs, and here all three do.
- What it did: "The wig has washed two speedy houses" became "The wig has washed two speedy mice", and the trace says "Lola misheard “houses” as “mice”".
- It needs no meddling. With the rules run in an untouched salon, 106 of 1,000 stories had "mice" for "houses", or the reverse, within their three trips.
- "Geese" and "moose" are taken for each other too, though both the start and the vowel differ. To see that, choose "All gale", and mention a mouse a few times.

**2. After the browser resets its graphics, the salon and the town vanish, and what's drawn next smears.**

- Input: a town of six at 1200 by 750, in a Chromium that draws canvases on the GPU (`--use-gl=angle --use-angle=swiftshader --enable-unsafe-swiftshader --ignore-gpu-blocklist --enable-gpu-rasterization`). Once it's drawn, send the DevTools command `Browser.crashGpuProcess`. That stands in for a graphics driver's reset, or a phone taking back its graphics memory. Neither was tried on a real device.
- Right answer: the picture comes back. The browser gave the canvas back by itself, with `contextrestored`, and the gossip carried on.
- What it did: the hall, the window, the hoods, the dials, the six happenings and the title were all gone, and still were 40 seconds later. Every bubble and parade left a trail, and the surtitles piled up until they couldn't be read. A paused page stayed blank. Nothing was said. Resizing the window or reloading brings the salon back.

**3. On a phone, a customer who is dropped on the programme swaps with somebody hidden behind it.**

- Input: a newcomer on an emulated touch screen of 390 by 800. Pause, and tap Beryl's face in chair 6, so that her card rises over the lower chairs. Rest a finger on her in chair 6, drag her to (195, 620), which is on the card, and let go.
- Right answer: she goes back to chair 6, as she does when she's dropped in the street. README.md has a swap for dragging a customer onto another, and the only hidden chairs that it allows are those behind the bubble.
- What it did: she swapped with Peg in chair 28, and that was saved. Neither Peg, her chair nor the ring that marks a drop could be seen.

### For the owner to decide

- **Should the whole salon fit on a phone that's held sideways?** At 844 by 390, a wish starts with 12 of the 40 chairs in sight and none of the road, so its trip can't be watched without scrolling. At 640 by 360 it starts with no chairs in sight.
- **Should a hint ever go away?** It takes the place of the last trip's verdict, and stays through any meddling and "Start again", until "Tell it". README.md says that the verdict stays until "Tell it" or "Start again".

### What else was tried, and held

- Five minutes at all gale, with Hurry and Sound on. There were 26 arrivals and no errors, and memory stayed at about 350 MB.
- A full town of forty-strong heaps at 3840 by 2160 pixels, with hovering, a trace and Hurry. It kept above 30 frames a second.
- Storage blocked altogether. The page ran, said that it couldn't save, and still took a pin and gave a rosette.
- Leaving the site and coming Back to the kept page, after another tab had pinned something and lifted a hood. It had both.
- Seven swaps in a row from a card, moving the worst exaggerator and putting the salon back. Both lists of customers kept the right person.
- The keyboard's place on the Town leaf through three arrivals, and Escape from a sweep's question that was left open for ten seconds of hurried gossip.
- Right and middle clicks on a hood, a reload during a wish's trip, and dark mode.

## 2027-01-08, after pins (05895b7)

Two bugs, both with a double tap on a phone. No proved rule was broken. Touch was emulated in Chromium, and nothing was tried on a real phone.

### Bugs

**1. A double tap in the street can trace a different happening, or close the trace at once.**

- Input: a touch screen of 390 by 800, with the full town of `full_town()` in visits.tests, paused. Tap twice, 180 ms apart, at (115, 186) on the screen. That's the middle of "The ghost has bought two hats."
- Right answer: the trace of the hats, which one tap there gives. SPEC.md says that clicking anything in the street traces *it* back, and README.md expects double taps there.
- What it did: it traced "The bear has bought two goats." So "Pin it" and "Get them talking" are then for the goats.
- It went wrong at the middle of 11 of the 22 plots, counted from 0. Plots 9, 11, 12, 13 and 19 traced something else. Plots 2, 3, 6, 8, 10 and 17 ended on the Town list, with no trace. One tap was right on all 22. It shows in a page test, and on the built site.

**2. A double tap on "Get them talking" can change the visitor's salon, and that's saved.**

- Input: the built site in real time, on a touch screen of 390 by 800. The salon is untouched, and the town has just "The bear has bought two mayors." on plot 0. Tap it, wait a second, and tap the middle of "Get them talking" twice, 180 to 400 ms apart.
- Right answer: the story goes round again, and the salon is as it was. The visitor aimed at no dial, and README.md rules out the same accident as a trace opens.
- What it did: in 7 of 24 tries, chair 28's dryer also went from purr to roar, and was saved, with nothing said.
- With the second tap held for about 350 ms, "Close" turned up chair 31's dryer, and "Try Vera's wish" spent her only move on chair 37's. At 412 by 915, "Get them talking" lifted hood 37. Quick taps on "Close" and "Try Vera's wish" did no harm.

### For the owner to decide

- **Is a limit of 14 pins on the ground and 6 in the sky all right?** The ticket has none. The 15th pin on the ground is refused with a reason, as README.md says.
- **Should a pin that can't be saved say so?** With storage full, the page says "Your changes couldn't be saved on this device." After that was dismissed, pinning an unsaved arrival showed its pin with no warning, and a reload lost both.
- **Should going back to a release from before pins keep them?** It doesn't. With 546ad18 served again, the first arrival pushed a pinned happening out, with no warning. A tab that was simply left open on that release did no harm: it said that it couldn't save, and the pins stayed.
- **Should one bad happening cost the whole town?** A saved town with one leap in one history opens empty, pins and all, and says nothing. It took editing the save by hand to get one.

### What else was tried, and held

- Pins and sweeps from two tabs, and pinning and unpinning while the other tab's sweep question was open.
- All twelve wishes, granted by following their hints, in a full town with six pins, while a second tab gossiped in a hurry. The pins kept their plots, and twelve rosettes outlasted a reload.
- Each wish's badges against who really slips, with up to its allowance of dryers turned to gale.
- A full town with 20 trips in every history (2.4 MB), which ran at about 60 frames a second. Full storage, and four kinds of broken town.
- Double clicks on a desktop, swapping seats and swapping back, opening and closing a trace by keyboard, and 600 random steps.
- The Town leaf, a trace and a wish on screens from 320 by 568 to 1000 by 600. At 320 wide, a wish's "Leave" runs 3 pixels off the edge, but can be reached.
