# Sharing the Summer Watering

A page on which a head gardener shares fifty young trees among her staff by the real labor: the cans that each tree needs, times the walk from its nearest working tap. The page calls that *can-paces*. The park is made up. Its walks go round the mere and over the bridges.

    stet run --watch    # serves the page, and prints its address
    stet test           # some of the tests need Chromium
    stet test --scripts # also prints the page, which needs Python too
    stet release        # writes the site to site/dist

It's written in Stet, whose pages are experimental. It has been tried only in Chromium.

## Cover ends when its cause does

These are the owner's rules.

1. **While someone is away and every tap is on, swaps move only loans.** That goes for both trees of an exchange. If no loan can help, the page gives the real gap, and says that only loans are swapped during an absence.
2. **A deal doesn't move own trees to even out an absentee's loans.** The gaps that this leaves are accepted, and so are the few deals that miss 5%.
3. **A swap made while a tap is shut only lends the tree.** Loads still come before nearness.
   - The tree stays in its owner's round. The offer says that the swap lasts until the tap is back on, and the map, the index and both gardeners' leaves show the loan. A pinned tree is never lent for a tap.
   - It comes home as soon as any tap that was shut when it was last swapped is turned on, and the page says how many came home. Turning on a tap that was shut later doesn't end it.
   - It also comes home if it's swapped back to its owner, or if its borrower goes away or is removed.
   - If its owner goes away, it stays with its borrower, and becomes an absentee's loan. An absentee's loan always lasts until their return, whatever the taps do. If its owner is removed, it's given out with their other trees.
   - Pinning it ends the loan. A deal is for good, so it starts by giving these trees to their borrowers, and says so. A deal that's dropped changes nothing.
   - With everyone here and every tap on, a swap is for good.
4. **A pin may take an absentee's tree, but the page asks first,** and says that the tree won't come home to them. Pinning it to the absentee asks nothing.

## Whose burden grows

These are the owner's rules too.

- While a tap is shut, **each load is compared with what that gardener would carry if every tap were turned on now,** and the page says so. Trees lent for a tap would go home, and absentees' loans would stay.
- Everyone whose load differs is listed, from the greatest growth in percent down. A lighter load is said to fall. Someone who would carry nothing comes first, with can-paces and no percentage.
- The growths, less the falls, add up to the extra carrying for the whole park.
- The hatched part of a bar is that same growth. A load that falls has none.

## The diary

These are the owner's rules as well.

- **A week is named by its Monday.** The example and old plans are in the week of 7 June 2027. She can set another Monday while nothing is booked. Only she moves on, and the clock never does.
- **A booking** has a gardener away or a tap shut, from a first week to a last, within this week and the next nineteen. Anything else is refused, with the reason. It can be changed or canceled, and takes effect at once if it covers this week.
  - Bookings for the same gardener or tap that overlap or touch become one.
  - If a tap's booking is *with swaps*, the swaps that the page would offer as it begins are made, once.
  - What she starts by hand lasts until she switches it back or gives it a last week, and no other booking ends it. Switching back, or canceling, ends a running booking now, and leaves later ones.
  - Removing a gardener cancels their bookings.
- **Moving on** does what she'd do by hand, in this order: taps on, taps shut, returns, departures, and booked swaps. Gardeners go in their listed order, and nothing is dealt. The page says what began and ended. It's one step of Undo, as is each change to the diary, and all of it is saved.
- **Each of the twenty weeks shows** who's away, which taps are shut, the hours that the park needs and has, and who would overrun. One that needs more than it has is *short-handed*, and says by how much, unless it has uncovered trees and says that. How Things Stand names the next week of either kind.
- **A week to come can be opened** and printed, and is marked as such. Meanwhile only bookings can be changed.
- **The forecast follows every change.** With twenty bookings, a change still shows within about half a second. The diary may catch up afterward, and says so meanwhile.
- **The printed map and each leaf give their week.** Except in the first week, a leaf says which trees were taken on and given up since the previous week ended, or that nothing has changed. A loan gives the Monday on which it's due home, if the bookings settle that.

These must always hold:

1. If she changes nothing meanwhile, each week arrives as it was foretold, with the same keeper for every tree. Looking ahead changes nothing.
2. No booking or passing week takes a tree from its owner's round, or touches a pin. Once everyone is back and every tap is on, every tree is home.
3. In every week shown, each tree has exactly one keeper, or is listed as uncovered.

## Giving a tree

The owner asked for this too.

- **A tree's menu offers to give it to each gardener who's here,** except whoever is watering it now. It goes onto their list at once, and the map, bars, leaves, index and diary follow.
- Nothing comes back in exchange, and nothing is dealt. It's done even if the loads become less fair, and a later swap or deal may move the tree again.
- The page says what happened, with both new loads. It's one step of Undo, and it's saved.
- The menu works by keyboard and on a phone, stays easy to read with eight gardeners, and keeps giving apart from pinning.

These must always hold:

1. Giving a tree moves no other tree.
2. Giving a tree never puts in a pin.

These four follow from her older rules, and she has let them stand:

- **A pinned tree can't be given until its pin is out,** since pins survive. The menu says so.
- **Giving a tree that's on loan passes on only the loan,** even if it's an absentee's pinned tree. It comes home when it would have, or at once if it's given to its owner.
- **Any other tree is given for good,** as pinning and unpinning it would, even while someone is away or a tap is shut. A gift isn't a swap. While a tap is shut, the menu warns of that.
- With every tap shut, a tree can still be given, and stays uncovered until one is back on.

## What else the owner asks of the page

- While a tap is shut, "Deal the rounds" and an offer of a deal both warn that a deal is for good.
- How Things Stand counts the trees on loan, for each absentee and for the taps. It invites her to send someone away only if nobody is.
- A leaf's sentence opens with its verdict in plain words, and has three figures at most. Its map names the taps that the round uses, in print too.
- On a phone, the trees' numbers can be read and each tree can be touched without zooming, though she has to slide the map. No button covers the compass.
- **A swap button makes just the swaps that it showed as she pressed it, or none.** Hours that she was still typing are kept. If they change what the button would do, no tree moves, and the page shows the new offer and says that it has changed.
- **The press that opens a menu never picks from it.**
- **Each printed leaf plainly lists all of its trees, however many sheets it takes.** On A4 and Letter, either way round, every tree's line is whole and clear of the frame. Every sheet of a leaf gives its gardener and week, and the map is whole on one sheet with its week. A week to come is marked on each of these.
- The staff list fits a window from 320 pixels up, with no sliding sideways.
- No line breaks between an uncovered tree's name and its number. The same goes for the offers and the leaves.

## Using it

- Set each gardener's **hours**, and press **Deal the rounds**. A bar shows each load, with a mark at a fair share.
- **Click a tree** to give it to another gardener, or to pin it to whoever planted it. Its menu has the gifts on the left and the pins on the right, and the arrow keys go through both.
- Switch someone to **away** to lend out their trees, and switch them back to bring the trees home.
- **Click a tap** to shut it off. The page shows whose burden grows, and suggests up to three swaps, which last until the tap is back on.
- **On a phone, slide the map** to reach the rest of the park. The buttons below it zoom, or show it all.
- **Tab** goes through the taps and trees, and brings each into view. Enter or Space works one once, however long it's held.
- Below the map is **the diary**. **Add a booking** for a holiday or a repair, and the twenty weeks show what it does. Click a week to **open** it, and **Move on** when the next one comes.
- Below that is a **leaf** for each gardener, ready to print, and an index of all the trees.

Changes can be undone, until the page is reloaded. Undo keeps 200 steps, and is emptied by another tab's change. The plan is kept in the browser, and there's no server.

## Known limits

- With two right-to-left names, a gift's sentence can show them in each other's places. The plan itself is right.
- If she types a name that's refused and then clicks Done, the name is dropped and she isn't told why. Enter gives the reason.
- A name of very wide letters may not all show in its field on a phone.
- When a list runs on to a leaf's later sheet, that sheet doesn't repeat its "From the … Tap" heading.

The owner has been asked about these, and is keeping them as they are:

- After a week in which everyone was away, the first who's back borrows all the trees of anyone who's still away.
- If a gardener is removed while nobody else is here, all of their trees go to the first who comes.
- With every tap shut, a return still says that the trees "came home", and giving a borrowed tree says that it's "still on loan" as well as uncovered.
- A gift can make a deal during an absence move people's own trees.
- The page offers no way back to a save that can't be read.
- A swipe past the end of a tree's menu scrolls the page.
- A double click on "Move on" passes two weeks.

## The rules, and what's proved

These are proved for every plan, whatever the balancing proposes, except where a line says otherwise. They all share three limits:

- It's only tested that a click or a key makes the change that she meant, and that the page shows and saves the result.
- Undo, Redo and Start over put back a whole plan, so they can change anything, even pins and the week.
- It isn't proved that a calculation finishes.

**Who waters what** (`Ledger.new` and `Plan.keeper`)

- **Every tree is in exactly one gardener's list, or else in the list of uncovered trees,** and no list names it twice.
- Its keeper is its borrower if it's on loan, and otherwise its owner, and is never someone who's away. It's uncovered only when nobody is here or every tap is shut.
- **Once everyone is back and every tap is on, every tree is with its owner.** A tree is lent for a tap only while that tap is shut, its owner is here and it has no pin.

**What a change by hand does** (`Plan.apply`)

- **Pins survive** deals, swaps, absences and every other change, unless that tree is unpinned or pinned again, or its gardener is removed from the staff.
- **When someone goes away, only the trees that they were watering change hands,** pinned ones included. They all keep their owners. A tree that they had lent for a tap stays with its borrower, and no tap ends an absentee's loan.
- **Their own trees stay theirs meanwhile,** unless she pins one to someone else, or removes them from the staff. They're given no more except by a pin.
- **They all come home on the gardener's return,** and no other tree is taken from its keeper.
- Pinning a tree touches no other, and nothing else pins one. Unpinning takes out that pin, and moves nothing.
- A newcomer takes no tree from anyone. Removing a gardener moves just the trees that they owned or had borrowed, and takes out just their own pins.
- A swap gives each tree that it names to its taker, and touches no other. A tree stays put only if its taker isn't here, or if it's at home and can't be swapped. That's so of a pinned tree, and of every tree at home while someone is away and every tap is on.
- **No swap made while someone is away or a tap is shut changes whose round a tree belongs to.** If it lends a tree whose owner is here, that's for just the taps that are shut then.
- **Turning a tap on moves just the trees that were lent for it, and moves them home.** They also come home if their borrower goes away or is removed.
- **Giving a tree moves no other tree, and neither puts in a pin nor takes one out.** The tree goes to its taker, whatever the loads. It's refused only for a taker who isn't here, or a pinned tree that isn't on loan.
- A tree that's at home is given for good. One that's on loan keeps its owner, and still waits for that owner's return or for the same taps. If it's given to its owner, it's home at once. Who the menu offers it to, and the sentence with the new loads, are only tested.
- A deal leaves no tree lent for a tap, or else changes nothing at all. That it starts by giving them to their borrowers is only tested.
- After a deal, the widest gap from a fair share is no wider than before, or else is within 5%. That's checked on every deal, and one that fails is dropped. That a deal does any good is only tested, and so is working out the gaps.
- Shutting a tap, or changing someone's hours or name, moves no tree.
- Taps, staff, hours, names and absences change just as she asks, and no other change by hand alters them. A newcomer is refused only when the staff is full.

**The figures** (`walks.nearest`, `Ledger.new`, `Ledger.burdens`, `growths_add_up` and `swaps.suggest`)

- A load is the sum, over that gardener's list, of each tree's cans times the walk from its nearest working tap. The lengths of the walks are only tested.
- **A growth or a fall is exactly that gardener's load now, less their load once every tap is turned on,** in any order. The list of burdens has everyone whose load would change, once each, and nobody else. Its order and its percentages are only tested.
- **The growths, less the falls, add up to the extra carrying for the whole park,** while any tap works and anyone is here.
- At most three swaps are offered. If they're all made, the gap that the offer quotes falls to the figure that it quotes, and the widest gap doesn't grow. That's checked on every offer, by trying it on a copy of the plan. Working out the gaps is only tested, and so is finding any swap at all.

**The diary** (`Diary.book`, `Season.apply` and `Forecast.new`)

- **No booking or passing week takes a tree from its owner's round, or touches a pin.** That includes booked swaps. The rules under "Who waters what" hold for the plan of every week.
- It's only tested that a booking does just what she'd do by hand. That includes lending only the absentee's trees, the order of a week's changes, and making swaps only when they're booked.
- **Each week of a forecast is what moving on from the week before gives,** starting from the plan as it is. That the page shows the newest forecast, with the right figures for each week, is only tested, and so is that looking ahead changes nothing.
- After moving on, the absences and shut taps are exactly those that are booked for the new week, and those that count as started by hand. It's only tested that a booking is never mistaken for something started by hand, which wouldn't end by itself.
- What she starts by hand lasts until she switches it back, gives it a last week, or removes that gardener.
- A new booking within the twenty weeks is always taken, for a tap or anyone on the staff. No booking reaches past them, and one that covers this week is in effect. It's only tested that a booking then stays in the diary until it's over, and that changing or canceling it does what she asked.
- No two bookings for one gardener or tap overlap or touch. Joining them books no week that she didn't ask for, and loses none. Nobody who's off the staff has a booking.
- The week changes only when she moves on, or sets a Monday while nothing is booked.

A saved plan is **checked each time it's read.** It's refused if a tree has no keeper while someone is here, a loan is to an absentee or has outlasted its absence or its tap, a pinned tree is lent for a tap, or a tree belongs to a stranger. So is one whose bookings are over, touch each other, or don't fit the plan. The page then says so and shows the example, which takes that plan's place at her next change.

## What's only tested

A *drawn plan* is made by lot, with up to eight gardeners, and with pins, absences and shut taps.

- **The owner's rules as a whole.** Drawn runs of swaps, gifts, taps, absences, pins and removals agree with a plain model of them. On the example, taking the page's advice for two absences, or for two taps and an absence, leaves no trace afterward.
- **The diary's rules as a whole.** Sixty drawn runs of bookings, switches, gifts and passing weeks agree with a plain model that works the switches as she would. In thirty more, each week arrives as foretold across reloads, and in another thirty each loan comes home on its date. The hours, the bad weeks, what a leaf says has changed, and what can't be changed from a week to come are tested on examples.
- **The leaves and the map.** On 55 drawn plans and eight odd ones, some with trees lent for a tap, the leaves send someone to each tree exactly once, or it's listed as uncovered. The map, the leaves' totals, the taps that their maps name and the total of trees on loan agree with them. Turning every tap on then changes each load by just what the page had said. The leaves and the map also agree in seven weeks to come.
- **The walks.** All 250 are followed pace by pace. They stay inside the wall and out of the mere, and cross the brook only by a bridge. No way by the same corners is shorter.
- **How fair a deal is.** It's a search, which may miss the best division. Of 200 drawn plans, at least 180 come within 5% of the fairest loads that their pins and loans allow, and the rest miss by no more than a tree. Pins, very small shares or an absence can put 5% of a *share* out of reach, and the page then gives the real gap. On drawn plans, a second deal changes nothing, and if the rounds were dealt with everyone here, later absences and deals move only loans.
- **Keeping neighbors together.** On those 200, a tree that's moved by a deal or a loan shares its new keeper with about three quarters of its neighbors. For a swap it's only a fifth, since a swap puts the loads first, and may hand over a distant tree.
- **The swaps.** Each makes the loads more even by itself, and names no pinned tree unless it's on loan. They're offered if a load is over 5% from fair, and handing over one tree that may be swapped would take more than a tenth off the widest gap.
- **The swap buttons.** On drawn plans with hours half typed, a mouse or a finger makes what the button showed, or else she's told that the offer has changed. A held key or a double click makes no second offer, and a press makes nothing if another tab changes its swaps meanwhile.
- **The menus.** A held key, a held mouse or a finger only opens a tree's menu, or one of the index's.
- Every share, percentage and sentence. On drawn plans, the figures in a leaf's sentence bear out its verdict, with decimals where they need them.
- The rest of the page: its controls, keys and questions, saving, opening a plan from before there were loans for taps or a diary, a second tab, and Undo and Start over, which put back a whole plan.
- **Phones.** In three windows from 320 to 667 pixels wide, every number is at least 12 pixels high, and every tree takes a touch over at least 36. The diary and every dialog fit windows from 320 pixels, though the index's table scrolls. A finger works the staff list, with eight gardeners and a name of 24 letters. With eight gardeners and the longest name, the arrow keys bring each entry of a tree's menu wholly into view in all three windows, and a finger picks each at 390. The menu scrolls if it's too tall. The finger is Chromium's imitation, and no real phone has been tried.
- **Printing.** The whole map and every leaf are printed, however the map is zoomed. The scripts in test/ print to PDF and read the sheets back, for the example, a long leaf, a week to come and eight plans drawn by lot. They check the owner's rules for printing on A4 and Letter, either way round. No real printer has been tried.

The speed was measured by hand, in Chromium on a desktop machine. With twenty bookings, a change showed within 0.16 seconds and the diary had caught up within 0.3. With a hundred, those were 0.2 and 0.5.

## Where the brief was silent

- **Can a deal during an absence take the absentee's trees?** No. If the rounds would stand with everyone here, it deals just the loans. Otherwise, as after new hours, it deals the others' rounds first. So a few loans may not split evenly, and if hours changed meanwhile, the loads may be uneven after the return. The page then suggests swaps.
- **What if a few swaps can't narrow the widest gap,** because it's due to pins or several people share it? They're still offered if they help someone else. The page says that they won't change that gap, and names the one that they'd narrow most.
- **What if a borrower goes away too?** The trees that they borrowed from an absentee are lent on, and still go home to their owner.
- **What if someone is away and a tap is shut?** A swap may pass on an absentee's loan, or lend anyone else's unpinned tree for the tap. If an offer has both, it says which trees wait for their owner.
- **What if a tree that's lent for a tap is pinned to someone who's away?** Its borrower goes on watering it, as an absentee's loan.
- **How are loans for several taps counted?** Each tree once, with the others that the same taps would bring home.
- **What if every tap is shut, or nobody is here?** Nobody carries anything, so the page lists the uncovered trees, and no burdens or loans. If someone is sent away with every tap shut, it says that every tree is uncovered until a tap is back on, or else that nobody is left to water.
- **What if two bookings with swaps begin in the same week?** The page's offer is made once, for both.
- **What if bookings with and without swaps are joined?** The whole is with swaps. A running booking that gains swaps, that way or by a change, makes them at once. It never makes them twice, and they can't be unticked while it runs.
- **What if she books something that she has already started by hand?** Both stand, and the switch outlasts the booking. When the booking ends, the page says so. "Give a last week" is what makes the switch a booking.
- **Can a booking that began in an earlier week be changed?** Yes, and it may keep its first week. Putting that off to a later week ends it for now.
- **When is a loan due home?** On the first Monday that its owner has it again, which may be the one after the twentieth week. The map gives the date too.
- **Which bad week does How Things Stand name?** The first after the week that's shown. It also says if that week is itself short-handed. The hours are compared after rounding to the quarter hour, and with every tap shut the park needs none.
- **What does a leaf say around a week of uncovered trees?** That they were all given up, and then taken on again.
- **Does another Monday have a week before it?** No, it's a first week, so its leaves say nothing of changes.
- **What works in a week to come?** Bookings, and Undo and Redo of bookings. It offers no swaps, and a reload goes back to this week.
- While the diary is catching up, this week's loans give no dates, and the button to print waits.
- **What if typed hours change the offer, but not the swap that she pressed?** That swap is made. "Make all" needs the whole offer to be the same, in any order.
- **What's a phone?** A window under 768 pixels wide. The map starts close up there, and again if that window's width changes.
- **Are hours a limit?** No, they set proportions. A round that would overrun them gets a warning, and its trees aren't dropped. The time is a guess, at 1,500 can-paces an hour.
- New hours, a newcomer or a shut tap move nothing until she deals or accepts a swap, except that a newcomer takes every tree if nobody else is here.
- Removing a gardener gives their trees to the others for good, and takes out their pins. If nobody is here, the trees go to the first who comes.
- If another tab has changed the plan, and this one hadn't shown that or had a question open, her next change isn't made. The page says so, and shows the newest plan.
- A swap that was saved before there were loans for taps stays for good, since the plan has no record of it.
- Start over asks first, as removing a gardener does.
- There can be eight gardeners, one for each color, with 1 to 40 whole hours each. Other hours are turned down, and the page gives the range. A load within 5% of its share is called fair.

## The code

It's all in site/src, apart from the scripts in test/ that print the page.

| Files | What they hold |
|-|-|
| geometry, park, walks | The park, and the shortest walk from each tap to each tree |
| crew, care, rota, plan, ledger, names | The rules, and their claims |
| weeks, diary, season, forecast | The diary's rules, and their claims. A `Season` is a plan with its diary, and is what's saved |
| draft, balance, swaps | The searches, which only propose |
| wording, news | The sentences |
| desk, spotlight | The page's state |
| app, map/, panels/ | The views |

The page uses Stet's look, zoomable, data_table, undo, dialog, menus, toasts, tooltips, shortcuts and icons. A leaf's trees are a plain list and not a data_table, since a leaf is a sheet to print, with nothing to sort or select. A tree's menu has two columns and no submenus, so that a gift and a pin each take one step. The index is in a dialog and not in tabs, so that the leaves are always there to link to and print. The diary's weeks are a data_table, with a phone's layout of its own, since twenty of the table's cards fill several screens. A booking's gardener or tap is picked in a plain select, since there are thirteen at most, and its weeks in the browser's date fields.
