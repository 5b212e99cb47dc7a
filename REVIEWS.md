# Reviews

## 2027-01-08, after pins (05895b7)

Two bugs, both with a double tap on a phone. No proved rule was broken. Touch was emulated in Chromium, and nothing was tried on a real phone.

### Bugs

**1. A double tap in the street can trace a different happening, or close the trace at once.**

- Input: a touch screen of 390 by 800, with the full town of `full_town()` in visits.tests, paused. Tap twice, 180 ms apart, at (115, 186) on the screen. That's the middle of "The ghost has bought two hats."
- Right answer: the trace of the hats, which one tap there gives. SPEC.md says that clicking anything in the street traces *it* back, and README.md expects double taps there.
- What it did: it traced "The bear has bought two goats." So "Pin it" and "Get them talking" are then for the goats.
- It went wrong at the middle of 11 of the 22 plots, counted from 0. Plots 9, 11, 12, 13 and 19 traced something else. Plots 2, 3, 6, 8, 10 and 17 ended on the Town list, with no trace. One tap was right on all 22. It shows in a page test, and on the built site.

**2. A double tap on "Get them talking" can change the visitor's salon, and that's saved.**

- Input: the built site in real time, on a touch screen of 390 by 800. The salon is untouched, and the town has just "The bear has bought two mayors." on plot 0. Tap it, wait a second, and tap the middle of "Get them talking" twice, 180 to 400 ms apart.
- Right answer: the story goes round again, and the salon is as it was. The visitor aimed at no dial, and README.md rules out the same accident as a trace opens.
- What it did: in 7 of 24 tries, chair 28's dryer also went from purr to roar, and was saved, with nothing said.
- With the second tap held for about 350 ms, "Close" turned up chair 31's dryer, and "Try Vera's wish" spent her only move on chair 37's. At 412 by 915, "Get them talking" lifted hood 37. Quick taps on "Close" and "Try Vera's wish" did no harm.

### For the owner to decide

- **Is a limit of 14 pins on the ground and 6 in the sky all right?** The ticket has none. The 15th pin on the ground is refused with a reason, as README.md says.
- **Should a pin that can't be saved say so?** With storage full, the page says "Your changes couldn't be saved on this device." After that was dismissed, pinning an unsaved arrival showed its pin with no warning, and a reload lost both.
- **Should going back to a release from before pins keep them?** It doesn't. With 546ad18 served again, the first arrival pushed a pinned happening out, with no warning. A tab that was simply left open on that release did no harm: it said that it couldn't save, and the pins stayed.
- **Should one bad happening cost the whole town?** A saved town with one leap in one history opens empty, pins and all, and says nothing. It took editing the save by hand to get one.

### What else was tried, and held

- Pins and sweeps from two tabs, and pinning and unpinning while the other tab's sweep question was open.
- All twelve wishes, granted by following their hints, in a full town with six pins, while a second tab gossiped in a hurry. The pins kept their plots, and twelve rosettes outlasted a reload.
- Each wish's badges against who really slips, with up to its allowance of dryers turned to gale.
- A full town with 20 trips in every history (2.4 MB), which ran at about 60 frames a second. Full storage, and four kinds of broken town.
- Double clicks on a desktop, swapping seats and swapping back, opening and closing a trace by keyboard, and 600 random steps.
- The Town leaf, a trace and a wish on screens from 320 by 568 to 1000 by 600. At 320 wide, a wish's "Leave" runs 3 pixels off the edge, but can be reached.
