# Sharing the Summer Watering

This is a web page on which a head gardener shares out the watering of fifty young trees in a made-up park. It divides them by the real labor, in proportion to each gardener's hours. It finds cover when someone is away or a tap is shut, and prints a leaf for each gardener that lists their trees.

A tree's labor is the cans that it needs each week, times the walk from its nearest working tap. The page calls that *can-paces*.

## Running it

    stet run --watch

Open the address that this prints. The plan is kept in the browser, so the page needs no server of its own, and `stet release` writes it to site/dist as plain files. It's written in Stet, whose pages are experimental, and it has been tried only in Chromium.

## A worked example

Noor can give more time this summer, and the Fountain Tap has to be shut for a repair.

1. **Start the page.** A first visit shows the example, in the week of 7 June 2027. If you've changed it, press **Start over** at the foot of the page, and then **Replace my plan**.
2. **Type 6 for Noor's hours, and press Enter.** No tree moves yet, but Noor is now "45% under" a fair share.
3. **Press Deal the rounds.** The page says "The rounds are dealt, and 10 trees changed hands", and every load is marked "fair".
4. **Click the Fountain Tap on the map,** to shut it. Under How Things Stand, the page says "Noor’s burden grows by 84%, or 4,781 can-paces", and "Loads are up to 53% from fair. 3 swaps would make that 7%."
5. **Press Make all 3 swaps.** Noor lends Willow 25 to Wren, Alder 15 to Tobias and Larch 23 to Mabel, until the tap is back on. The page then offers one more swap, which you can leave.
6. **Press Print the map and leaves,** below the diary. On A4, upright, you get six sheets, which are the map and five leaves. Wren's list begins with Willow 25, "for Noor", at 7 cans × 246 paces, or 1,722. It ends with "10 trees, 43 cans" and "7,069 can-paces".

These are the loads that the list of gardeners shows along the way, in can-paces.

| | Mabel | Idris | Wren | Tobias | Noor |
|-|-|-|-|-|-|
| At first | 6,295 | 7,201 | 5,993 | 5,976 | 3,012 |
| After the deal | 5,443 | 6,507 | 5,347 | 5,504 | 5,676 |
| With the tap shut | 5,443 | 8,552 | 5,347 | 5,504 | 10,457 |
| After the swaps | 6,514 | 8,552 | 7,069 | 6,608 | 6,560 |

## The other things that you can do

- **Click a tree** to give it to another gardener, or to pin it to whoever planted it.
- Switch someone to **away** to lend out their trees, and switch them back to bring the trees home.
- Press **Change the staff** to take on, rename or remove a gardener.
- In the diary, **Add a booking** for a holiday or a repair, and the twenty weeks show what it does. Click a week to open it, and press **Move on** when the next one comes.
- Open the **Index of trees** to sort or search all fifty.

## What is proved, and what is only tested

The compiler proves the rules about who has each tree, for every plan, whatever the balancing proposes. So no tree is forgotten or watered twice, pins survive, and loans come home. It also proves that the loads add up, and that the diary never takes a tree from its owner. How fair a deal is, and all that the page shows, says or prints, are only tested.

Each subject below says which of its rules are which. The proofs all share three limits:

- It's only tested that a click or a key makes the change that she meant, and that the page shows and saves the result.
- Undo, Redo and Start over put back a whole plan, so they can change anything, even pins and the week.
- It isn't proved that a calculation finishes.

## The rules

A tree belongs to the *round* of its *owner*. While it's on loan, a *borrower* has it instead. Its *keeper* is whoever waters it this week, and with no keeper it's *uncovered*.

### Who waters what

These rules are proved, for this week and for every week of the diary.

- Every tree is in exactly one gardener's list, or else in the list of uncovered trees, and no list names it twice.
- Its keeper is its borrower if it's on loan, and otherwise its owner, and is never someone who's away. It's uncovered only when nobody is here or every tap is shut.
- Once everyone is back and every tap is on, every tree is with its owner.

These are only tested.

- The map, the index and both gardeners' leaves show a loan. How Things Stand counts each loan once, under its absentee, or with the others that the same taps would bring home.
- While the trees are uncovered, nobody carries anything, so the page lists them and shows no burdens or loans.

### Loads and burdens

These rules are proved.

- A load is the sum of the labor of the trees in that gardener's list.
- While a tap is shut, a burden's growth or fall is that gardener's load now, less their load once every tap is turned on, in any order. Trees lent for a tap would then go home, and absentees' loans would stay. Everyone whose load would change is listed once, and nobody else is.
- The growths, less the falls, add up to the extra carrying for the whole park, while any tap works and anyone is here.

These are only tested.

- A walk takes the shortest way round the mere and over the bridges.
- A load within 5% of its share is called fair. Its bar has a mark at that share, and the hatched part is its growth. A load that falls has no hatching.
- The page says what the burdens are compared with, and lists them from the greatest growth in percent down. Someone who would otherwise carry nothing comes first, with can-paces and no percentage.
- Hours set proportions, and aren't a limit. A round that would overrun them gets a warning, and keeps its trees. The time is a guess, at 1,500 can-paces an hour.

### The staff

These rules are proved.

- Taps, staff, hours, names and absences change just as she asks, and no other change by hand alters them.
- Shutting a tap, or changing someone's hours or name, moves no tree.
- A newcomer is refused only when the staff is full, and takes no tree from anyone. If nobody else is here, the newcomer has them all.
- Removing a gardener moves just the trees that they owned or had borrowed. Their own go to the others for good, even any that were lent, and just their own pins come out.

These are only tested.

- There can be eight gardeners, one for each color, with 1 to 40 whole hours each. Other hours are turned down, and the page gives the range.
- Removing a gardener asks first.

### Deals

These rules are proved, though working out the gaps is only tested.

- After a deal, the widest gap from a fair share is no wider than before, or else is within 5%. That's checked on every deal, and one that fails is dropped.
- A deal that's dropped changes nothing, and any other leaves no tree lent for a tap.

These are only tested.

- A deal shares the trees in proportion to hours, and keeps neighbors together where it can. Pins, very small shares or an absence can put 5% out of reach, and the page then gives the real gap.
- A deal is for good. It starts by giving the trees that are lent for a tap to their borrowers, and says so. While a tap is shut, "Deal the rounds" and an offer of a deal both warn of that.
- A deal doesn't move people's own trees to even out an absentee's loans. If the rounds would stand with everyone here, it deals just the loans. Otherwise, as after new hours, it deals the others' rounds first. So a few loans may not split evenly, and the loads may be uneven after the return, when the page suggests swaps.

### Pins

These rules are proved.

- A pin survives deals, swaps, absences and every other change, unless that tree is unpinned or pinned again, or its gardener is removed.
- Pinning a tree touches no other, and nothing else pins one. It ends any loan for a tap. If the tree is pinned to someone who's away, whoever had it goes on watering it, as an absentee's loan.
- Unpinning takes out that pin, and moves nothing.

It's only tested that the page asks before a pin takes an absentee's tree, and says that the tree won't come home to them. Pinning it to the absentee asks nothing.

### Absences

These rules are proved.

- When someone goes away, only the trees that they were watering change hands, pinned ones included. That takes in any that they had borrowed from another absentee, which are lent on. Every tree keeps its owner.
- Their own trees stay theirs meanwhile, unless she pins one to someone else or removes them from the staff. They're given no more except by a pin.
- Their trees all come home on their return, and no other tree is taken from anyone. No tap ends an absentee's loan.

These are only tested.

- If someone is sent away with every tap shut, the page says that every tree is uncovered until a tap is back on. If they're the last to go, it says that nobody is left to water.
- How Things Stand invites her to send someone away only if nobody is.

### Swaps

These rules are proved.

- At most three swaps are offered. If they're all made, the gap that the offer quotes falls to the figure that it quotes, and the widest gap doesn't grow. That's checked on every offer, by trying it on a copy of the plan. Working out the gaps is only tested.
- A swap gives each tree that it names to its taker, and touches no other. A tree stays put only if its taker isn't here, or if it's at home and can't be swapped. That's so of a pinned tree, and of every tree at home while someone is away and every tap is on.
- With everyone here and every tap on, a swap is for good. Otherwise it changes nobody's round. It passes on an absentee's loan, or lends the tree for just the taps that are shut then.
- A tree is lent for a tap only while that tap is shut, its owner is here and it has no pin. Turning a tap on moves just the trees that were lent for it, and moves them home. So a tap that was shut after the tree's last swap doesn't end its loan.
- Such a tree also comes home if it's swapped back to its owner, or if its borrower goes away or is removed. If its owner goes away, it stays with its borrower, and becomes an absentee's loan.

These are only tested.

- Swaps are offered if a load is over 5% from fair, and handing over one tree that may be swapped would take more than a tenth off the widest gap. Each makes the loads more even by itself. Loads come before nearness, so a swap may hand over a distant tree.
- If swaps can't narrow the widest gap, because it's due to pins or several people share it, they're still offered if they help someone else. The page says that they won't change that gap, and names the one that they'd narrow most.
- If only loans may be swapped and none can help, the page gives the real gap, and says that only loans are swapped during an absence.
- An offer says that a swap lasts until the tap is back on, and names any trees that wait for their owner instead. When the tap is turned on, the page says how many came home.
- A swap button makes just the swaps that it showed as she pressed it, or none. Hours that she was still typing are kept. A single swap is then made if it's still on offer, and "Make all" needs the whole offer to be the same, in any order. Otherwise no tree moves, and the page shows the new offer and says that it has changed.

### Gifts

These rules are proved.

- Giving a tree moves no other tree, and neither puts in a pin nor takes one out. The tree goes to its taker, even if the loads become less fair, or every tap is shut and it stays uncovered. It's refused only for a taker who isn't here, or a pinned tree that isn't on loan.
- A tree that's at home is given for good, even while someone is away or a tap is shut.
- Giving a tree that's on loan passes on only the loan, even if the tree is pinned. It still waits for the same return or the same taps, unless it's given to its owner, and then it's home at once.

These are only tested.

- A tree's menu offers it to each gardener who's here, except whoever has it now. The menu says if a pin has to come out first, and while a tap is shut, it warns that a gift is for good.
- The page says what happened, with both new loads, and the map, bars, leaves, index and diary follow. A later swap or deal may move the tree again.

### The diary

A week is named by its Monday. A *booking* has a gardener away or a tap shut, from a first week to a last. These rules are proved.

- The week changes only when she moves on, or sets another Monday while nothing is booked. The clock never changes it.
- No booking, booked swap or passing week takes a tree from its owner's round, or touches a pin.
- A new booking within this week and the next nineteen is always taken, for a tap or anyone on the staff. No booking reaches past those weeks, and one that covers this week is in effect at once.
- Bookings for one gardener or tap that overlap or touch become one, which books no week that she didn't ask for, and loses none. Removing a gardener cancels their bookings.
- What she starts by hand lasts until she switches it back, gives it a last week, or removes that gardener. If she books it too, both stand, and the switch outlasts the booking.
- After moving on, the absences and shut taps are exactly those that are booked for the new week, and those that count as started by hand.
- Each week of a forecast is what moving on from the week before gives, starting from the plan as it is.

These are only tested.

- Any other booking is refused, with the reason.
- A booking stays until it's over, and is never mistaken for something started by hand. She can change or cancel it. One that began in an earlier week may keep its first week, and putting that off to a later week ends it for now.
- Switching back, or canceling, ends a running booking now, and leaves later ones. "Give a last week" turns a switch into a booking.
- Moving on does just what she'd do by hand, in this order: taps on, taps shut, returns, departures, and booked swaps. Gardeners go in their listed order, and nothing is dealt. The page says what began and ended, and says so if a booking has ended while its switch still stands.
- If a tap's booking is *with swaps*, the swaps that the page would offer as it begins are made, once, even if two such bookings begin together. A joined booking is with swaps if either part was. A running booking that gains swaps makes them at once, and they can't be unticked while it runs.

### Weeks to come

These rules are only tested.

- If she changes nothing meanwhile, each week arrives as the page foretold it, with the same keeper for every tree. Looking ahead changes nothing.
- Each of the twenty weeks shows who's away, which taps are shut, the hours that the park needs and has, and who would overrun. One that needs more than it has is *short-handed*, and says by how much, unless it has uncovered trees and says that. The hours are compared after rounding to the quarter hour, and with every tap shut the park needs none.
- How Things Stand names the first week of either kind after the one that's shown, and says if the one that's shown is itself short-handed.
- A week to come can be opened and printed, and is marked as such. From there only bookings can be changed, undone or redone, and no swaps are offered. A reload goes back to this week.
- The forecast follows every change. With twenty bookings, a change still shows within about half a second. The diary may catch up afterward, and says so. Meanwhile this week's loans give no dates, and the button to print waits.

### Leaves and printing

These rules are only tested.

- A leaf's sentence opens with its verdict in plain words, and has three figures at most. Its map names the taps that the round uses, in print too.
- A leaf says which trees were taken on and given up since the previous week ended, or that nothing has changed. In a first week it says neither, and setting another Monday makes a first week. Around a week of uncovered trees, it says that they were all given up, and then taken on again.
- If the bookings settle when a loan is due home, the leaves and the map give the first Monday on which its owner has it again. That may be the one after the twentieth week.
- Each printed leaf plainly lists all of its trees, however many sheets it takes. On A4 and Letter, either way round, every tree's line is whole and clear of the frame, and every sheet gives its gardener and week. The map is whole on one sheet with its week, however it's zoomed. A week to come is marked on each of those sheets.
- No line breaks between a tree's name and its number, on a leaf, in an offer or in the list of uncovered trees.

### Saving and Undo

A saved plan is checked each time it's read. It's refused if a tree belongs to a stranger or has nobody while someone is here, a loan is to an absentee or has outlasted its absence or its tap, or a pinned tree is lent for a tap. So is one whose bookings are over, touch each other, or don't fit the plan.

These rules are only tested.

- If a save is refused, the page says so and shows the example, which takes that plan's place at her next change.
- Older saves still open. One from before the diary is in the week of 7 June 2027, and a swap from before there were loans for taps stays for good.
- Each change, such as a gift, a booking or moving on, is saved, and is one step of Undo. Undo keeps 200 steps, and is emptied by a reload or another tab's change. Start over asks first.
- If another tab has changed the plan, and this one hadn't shown that or had a question open, her next change isn't made. The page says so, and shows the newest plan.

### Keys and phones

These rules are only tested.

- Tab goes through the taps and trees, and brings each into view. Enter or Space works one once, however long it's held, and the press that opens a menu never picks from it.
- A tree's menu has the gifts on the left and the pins on the right, and the arrow keys go through both. It works on a phone, stays easy to read with eight gardeners, and scrolls if it's too tall.
- A window under 768 pixels wide counts as a phone. The map starts close up there, and again if the window's width changes. Each tree's number can be read and each tree touched without zooming, though she has to slide the map. The buttons below it zoom or show it all, and none covers the compass.
- The diary, the staff list and every other dialog fit a window from 320 pixels up, with no sliding sideways, though the index's table scrolls.

## Known limits

- With two right-to-left names, a gift's sentence can show them in each other's places. The plan itself is right.
- If she types a name that's refused and then clicks Done, the name is dropped and she isn't told why. Enter gives the reason.
- A name of very wide letters may not all show in its field on a phone.
- When a list runs on to a leaf's later sheet, that sheet doesn't repeat its "From the … Tap" heading.

These may surprise her too, but they're kept on purpose:

- After a week in which everyone was away, the first who's back borrows all the trees of anyone who's still away.
- If a gardener is removed while nobody else is here, all of their trees go to the first who comes.
- With every tap shut, a return still says that the trees "came home", and giving a borrowed tree says that it's "still on loan" as well as uncovered.
- A gift can make a deal during an absence move people's own trees.
- The page offers no way back to a save that can't be read.
- A swipe past the end of a tree's menu scrolls the page.
- A double click on "Move on" passes two weeks.

## How it's tested

    stet prove          # proves the claims
    stet test           # some of the tests need Chromium
    stet test --scripts # also prints the page, which needs Python too

Most rules are tested on examples, and so is the worked example above. These tests go further. A *drawn plan* is made by lot, with up to eight gardeners, and with pins, absences and shut taps.

- **Plain models** of the rules for loans and of the diary agree with the program on drawn runs of changes. In thirty more runs each week arrives as foretold across reloads, and in another thirty each loan comes home on its date.
- **The leaves and the map** are read back in full, and agree with each other on 55 drawn plans, eight odd ones and seven weeks to come. On those 63 plans, turning every tap on changes each load by just what the page had said.
- **All 250 walks** are followed pace by pace. They stay inside the wall and out of the mere, and no way by the same corners is shorter.
- **A deal** is a search, which may miss the best division. Of 200 drawn plans, at least 180 come within 5% of the fairest loads that their pins and loans allow, and the rest miss by no more than a tree. On drawn plans, a second deal changes nothing. A tree that's moved by a deal or a loan shares its new keeper with about three quarters of its neighbors, and one that's swapped with about a fifth.
- **Offers, swap buttons and the leaves' sentences** are tried on drawn plans, and the buttons also with held keys, double clicks and a second tab.
- **Phones** are three windows from 320 to 667 pixels wide, in which every number is at least 12 pixels high, and every tree takes a touch over at least 36. The finger is Chromium's imitation, and no real phone has been tried.
- **Printing** is done to PDF by the scripts in test/, which read the sheets back for the example, a long leaf, a week to come and eight plans drawn by lot. No real printer has been tried.

The speed was measured by hand, in Chromium on a desktop machine. With twenty bookings, a change showed within 0.16 seconds and the diary had caught up within 0.3. With a hundred, those were 0.2 and 0.5.

## The code

It's all in site/src, apart from the scripts in test/.

| Files | What they hold |
|-|-|
| geometry, park, walks | The park, and the shortest walk from each tap to each tree |
| crew, names, care, rota, plan, ledger | The rules and their claims. Those on each change by hand are in plan_claims |
| weeks, diary, season, forecast | The diary's rules and their claims. A `Season` is a plan with its diary, and is what's saved |
| draft, balance, swaps | The searches, which only propose |
| example | The plan that a first visit shows |
| wording, wording/, news | The sentences |
| saving, history, foresight, desk, spotlight | The page's state: the saved plan, Undo, the forecast, the week that's open, and what the pointer lights up |
| edits | Every way in which the page changes the plan |
| app, map/, panels/ | The views |
| samples, pages, presses and boxes (.tests) | The helpers that the tests share |

In the code, a tree's *holder* is whoever has it, even with every tap shut. Otherwise that's the same as its keeper.

The page uses Stet's look, zoomable, data_table, undo, dialog, menus, toasts, tooltips, shortcuts and icons. A leaf's trees are a plain list and not a data_table, since a leaf is a sheet to print, with nothing to sort or select. A tree's menu has two columns and no submenus, so that a gift and a pin each take one step. The index is in a dialog and not in tabs, so that the leaves are always there to link to and print. The diary's weeks are a data_table, with a phone's layout of its own, since twenty of the table's cards fill several screens. A booking's gardener or tap is picked in a plain select, since there are thirteen at most, and its weeks in the browser's date fields.
