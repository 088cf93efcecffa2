# Reviews

## 8 January 2027, at 511a314

I drove the release build in Chromium by mouse, keys and imitation finger, from 320 to 1,400 pixels wide. I tried held keys, double clicks and taps, two tabs, Start over and Undo, a save that was cut short, odd names and Mondays, no staff, no water, and eight gardeners with 124 bookings, where a change and its diary took under a second. I also made 1,050 random changes through the page, and checked pins, owners, gifts, leaves, reloads and foretold weeks along the way. No proved rule failed. I didn't look at printed sheets.

### Bugs

**1. Holding Space on a tree moves its pin, or gives it away.**

- **Input:** On the example, Tab to Willow 26, which is pinned to Idris. Hold Space until it repeats, and let go. In a test, that's `tab.focus(css("#tree-26"))`, `tab.key_down("space")`, `wait(600ms)`, `tab.key_repeat("space")` and `tab.key_up("space")`.
- **Right answer:** The menu opens and nothing changes, as with a short press or a held Enter. README.md says that "Enter or Space works one once, however long it's held".
- **What it did:** The menu closed as the key came up, and Willow 26 was pinned to Mabel, with no question or notice. Mabel went from 6,295 to 7,143 can-paces, and Idris from 7,201 to 6,353. That's saved, and after a reload it can't be undone. The same press on Cedar 44, which has no pin, gave it to Idris for good, though the page did say so.

**2. With two right-to-left names, a gift's sentence shows the wrong people.** This one is minor, since the plan itself is right.

- **Input:** On the example, rename Mabel to ليلى (Layla) and Wren to سمير (Samir). Give Cedar 44 to Samir.
- **Right answer:** The ticket's sentence, which reads across the screen as "Cedar 44 goes from *Layla* to *Samir*. *Layla* now carries 5,839 can-paces…".
- **What it did:** The two names around the period changed places, so in a window 1,400 pixels wide it read "Cedar 44 goes from *Layla* to *Layla*. *Samir* now carries 5,839 can-paces, and *Samir* 6,449."

### For the owner to decide

These follow the rules in README.md, but could hurt.

- **Should loans be shared out after a week in which everyone was away?** Book all five away for 14 June, and Idris for 21 June too. On 21 June Mabel has all nine of Idris's trees, since she's listed first. She carries 13,496 and overruns, and nobody else helps. The diary does warn of it. With only Idris booked, nobody overruns.
- **Should a removed gardener's trees all go to the first who comes back?** Send the other four away, remove Mabel, and bring them back, Noor first. Noor keeps all thirteen of Mabel's trees, and is 140% over until a swap or a deal. Her notice says only that "7 trees came home".
- **Should a gift let a deal during an absence move people's own trees?** Give Cedar 44 to Wren, send Tobias away, and deal. Five trees change rounds for good. On the untouched example, such a deal moves only loans.
- **Should there be a way back to a save that can't be read?** The page shows the example with a warning, which goes at the next change. The old text stays in the browser as "summer.unread", but the page neither says so nor offers it.
- **Should a swipe past the end of a tree's menu scroll the page?** In a window of 320 by 570, touch Apple 1 and swipe up in its menu twice. The second swipe scrolls the page, and the menu jumps from above the tree to below it. More swipes carry it off the screen, still open. Nothing gets picked. A test in menu_phone.tests took the menu to stay put, and so failed on some runs. It now measures the menu again.

### What the proofs permit

In a scratch copy, I planted these five slips together, and all 121 claims were still proved. None is in the program, and README.md now says that these things are only tested.

- A gift is handed to the plan as a pin.
- A booked absence also makes swaps among other people's loans.
- Swaps are made every week that a tap is shut, booked or not.
- Moving on drops later bookings.
- A deal turns a booked absence into one that was started by hand, so it never ends.
