# Reviews

Of the bugs below, 2 and 7 are known limits in README.md, and the rest are fixed. For all seven questions, the owner has kept the behavior that's described.

## 8 January 2027, at 511a314

I drove the release build in Chromium by mouse, keys and imitation finger, from 320 to 1,400 pixels wide. I tried held keys, double clicks and taps, two tabs, Start over and Undo, a save that was cut short, odd names and Mondays, no staff, no water, and eight gardeners with 124 bookings, where a change and its diary took under a second. I also made 1,050 random changes through the page, and checked pins, owners, gifts, leaves, reloads and foretold weeks along the way. No proved rule failed. I didn't look at printed sheets.

### Bugs

**1. Holding Space on a tree moves its pin, or gives it away.**

- **Input:** On the example, Tab to Willow 26, which is pinned to Idris. Hold Space until it repeats, and let go. In a test, that's `tab.focus(css("#tree-26"))`, `tab.key_down("space")`, `wait(600ms)`, `tab.key_repeat("space")` and `tab.key_up("space")`.
- **Right answer:** The menu opens and nothing changes, as with a short press or a held Enter. README.md says that "Enter or Space works one once, however long it's held".
- **What it did:** The menu closed as the key came up, and Willow 26 was pinned to Mabel, with no question or notice. Mabel went from 6,295 to 7,143 can-paces, and Idris from 7,201 to 6,353. That's saved, and after a reload it can't be undone. The same press on Cedar 44, which has no pin, gave it to Idris for good, though the page did say so.

**2. With two right-to-left names, a gift's sentence shows the wrong people.** This one is minor, since the plan itself is right.

- **Input:** On the example, rename Mabel to ليلى (Layla) and Wren to سمير (Samir). Give Cedar 44 to Samir.
- **Right answer:** The ticket's sentence, which reads across the screen as "Cedar 44 goes from *Layla* to *Samir*. *Layla* now carries 5,839 can-paces…".
- **What it did:** The two names around the period changed places, so in a window 1,400 pixels wide it read "Cedar 44 goes from *Layla* to *Layla*. *Samir* now carries 5,839 can-paces, and *Samir* 6,449."

### For the owner to decide

These follow the rules in README.md, but could hurt.

- **Should loans be shared out after a week in which everyone was away?** Book all five away for 14 June, and Idris for 21 June too. On 21 June Mabel has all nine of Idris's trees, since she's listed first. She carries 13,496 and overruns, and nobody else helps. The diary does warn of it. With only Idris booked, nobody overruns.
- **Should a removed gardener's trees all go to the first who comes back?** Send the other four away, remove Mabel, and bring them back, Noor first. Noor keeps all thirteen of Mabel's trees, and is 140% over until a swap or a deal. Her notice says only that "7 trees came home".
- **Should a gift let a deal during an absence move people's own trees?** Give Cedar 44 to Wren, send Tobias away, and deal. Five trees change rounds for good. On the untouched example, such a deal moves only loans.
- **Should there be a way back to a save that can't be read?** The page shows the example with a warning, which goes at the next change. The old text stays in the browser as "summer.unread", but the page neither says so nor offers it.
- **Should a swipe past the end of a tree's menu scroll the page?** In a window of 320 by 570, touch Apple 1 and swipe up in its menu twice. The second swipe scrolls the page, and the menu jumps from above the tree to below it. More swipes carry it off the screen, still open. Nothing gets picked. A test in menu_phone.tests took the menu to stay put, and so failed on some runs. It now measures the menu again.

### What the proofs permit

In a scratch copy, I planted these five slips together, and all 121 claims were still proved. None is in the program, and README.md now says that these things are only tested.

- A gift is handed to the plan as a pin.
- A booked absence also makes swaps among other people's loans.
- Swaps are made every week that a tap is shut, booked or not.
- Moving on drops later bookings.
- A deal turns a booked absence into one that was started by hand, so it never ends.

## 8 January 2027, a second look, at e8c6eb4

I drove the release build in Chromium, and looked where the review above didn't. I printed to PDF on A4 and Letter, upright and sideways, with weeks to come and long names. I tried dates typed key by key, fields that were left half edited, the index's search, the staff list on a phone, Ctrl+Z behind a dialog, over 200 steps of Undo, storage that's full or blocked, and a diary with no network. I also dealt twice on some seventy plans with random hours, absences and shut taps. No proved rule failed. I used no real printer or phone. The program hasn't changed, so the two bugs above are still open.

### Bugs

**3. After hours are typed, a click makes other swaps than the ones shown.**

- **Input:** On the example, in a window of 1,400 by 900, type 2 for Noor's hours and press Enter. Type 4 for Wren's, and don't press Enter. The page offers "Noor gives Willow 25 to Tobias", "Noor gives Larch 23 to Wren for Rowan 35" and "Noor gives Pine 21 to Wren for Hazel 40". Click "Make all 3 swaps".
- **Right answer:** Those three swaps are made, or else none is, and she's shown the new offer. She never agreed to any others.
- **What it did:** It made none of the three. Willow 25 went to Idris, Mulberry 41 to Mabel, Willow 42 to Tobias and Cedar 44 to Wren. Those moves are for good, and were saved with no notice.
- A single swap does it too, by mouse or by finger. On the example, shut the Fountain Tap, type 4 for Wren's hours, and press Swap beside "Noor lends Willow 25 to Wren". It's lent to Tobias.

**4. A leaf that takes two sheets is printed with a tree struck out.**

- **Input:** On the example, send Idris, Wren and Tobias away, in that order, and print on A4, upright.
- **Right answer:** Mabel's leaf plainly lists all 33 of her trees. README.md allows it a second sheet.
- **What it did:** On the second sheet, the frame's double red line runs through the middle of "Walnut 43 for Wren, 5 cans × 160 paces, 800". It looks crossed off, and no other leaf sends anyone to water it. That sheet has no name or week either.
- The last line of a first sheet can be struck out as well. Book just Idris away for 14 June, open that week, and print on A4, sideways. Mabel's Chestnut 46 and Oak 47 are both struck out.

The rest are minor.

**5. Printed sideways, the map doesn't give its week.**

- **Input:** Book Idris away for 14 June, open that week, and print on A4, sideways.
- **Right answer:** The map's sheet says "The week of 14 June 2027, a week to come". The owner's rules are that the printed map gives its week, and that a week to come is marked as such.
- **What it did:** Those words and the title are alone on the first sheet. The map is on the second, with no date or mark, so it passes for this week's. Letter parts them too.

**6. On a phone, the staff list's buttons are cut off.**

- **Input:** On the example, in a touch window 320 pixels wide, press "Change the staff".
- **Right answer:** The dialog fits the window, as the index does.
- **What it did:** Every Remove, Take on and Done is wholly out of sight, until she thinks to slide the dialog sideways. At 360 they read "Re", "Ta" and nothing, and at 390 they still run 20 pixels past its edge.

**7. A name that's refused is dropped without her seeing why, if she clicks Done.**

- **Input:** In "Change the staff", type "Margaret Featherstonehaugh" over Mabel, and click Done.
- **Right answer:** She's told "A name can have up to 24 letters", as she is if she presses Enter.
- **What it did:** The dialog closed as if all were well, and left no notice. The gardener was still Mabel. A name that's taken, such as "wren", goes the same way.

### For the owner to decide

- **Should Undo reach as far as the page says?** Start over says that Undo can bring her plan back "until the page is closed or reloaded", and README.md says the same of every change. But give Cedar 44 to Wren, start over, and change an hour in a second tab, and neither tab can bring that plan back. Undo also keeps only 200 steps. Both look deliberate, but neither is mentioned.
- **Should a double click on "Move on" pass two weeks?** It goes from 7 to 21 June, though a held Enter moves on once, and a double click on Cancel or Swap acts once. The page does announce both weeks, and Undo goes back.
