# Sharing the Summer Watering

A page on which a head gardener shares fifty young trees among her staff by the real labor: the cans that each tree needs, times the walk from its nearest working tap. The page calls that *can-paces*. The park is made up. Its walks go round the mere and over the bridges.

    stet run --watch    # serves the page, and prints its address
    stet test           # some of the tests need Chromium
    stet release        # writes the site to site/dist

It's written in Stet, whose pages are experimental. It has been tried only in Chromium.

## Using it

- Set each gardener's **hours**, and press **Deal the rounds**. A bar shows each load, with a mark at a fair share.
- **Click a tree** to pin it to whoever planted it.
- Switch someone to **away** to lend out their trees, and switch them back to bring the trees home.
- **Click a tap** to shut it off. The page shows whose burden grows, and suggests up to three swaps.
- Below the map is a **leaf** for each gardener, ready to print, and an index of all the trees.

Changes can be undone, until the page is reloaded. The plan is kept in the browser, and there's no server.

## The rules, and what's proved

These are proved for every plan and every change to it, whatever the balancing proposes. The proofs cover calls that finish, and say nothing of what the views draw.

- **Every tree is in exactly one gardener's list, or else in the list of uncovered trees** (`Ledger.new`). Its keeper is never someone who's away. It's uncovered only when nobody is here or every tap is shut (`Plan.keeper`).
- **Pins survive** deals, swaps, absences and every other change, unless that tree is unpinned or pinned again, or its gardener is removed from the staff (`Plan.apply`, as are the rest).
- **When someone goes away, only the trees that they were watering change hands,** pinned ones included.
- **Their own trees stay theirs meanwhile,** with the same exceptions as for pins, and they're given no more except by a pin.
- **They all come home on the gardener's return,** and no other tree is taken from its keeper.
- Turning a tap, or changing someone's hours or name, moves no tree.

## What's only tested

- The walks, the choice of the nearest tap, and every load, share, percentage and sentence.
- How good a deal is. It's a search, which may miss the best division. On the staffs that are tested, it comes within 5% of each share, keeps most neighbors together, and changes nothing if it's run twice. Pins or very small shares can put 5% out of reach, and the page then gives the real gap.
- That each suggested swap makes the loads more even, and does what it says.
- The page itself: what it draws, its controls, saving, a second tab, and Undo and Start over, which put back a whole plan.

The printed layout was only looked at.

## Where the brief was silent

- **Can a deal during an absence take the absentee's trees?** No. It deals the others' rounds and then the loans. So if hours changed meanwhile, the loads may be uneven after the return, and the page suggests swaps.
- **What if a borrower goes away too?** The trees that they borrowed are lent on, and still go home to their owner.
- **Are hours a limit?** No, they set proportions. A round that would overrun them gets a warning, and its trees aren't dropped. The time is a guess, at 1,500 can-paces an hour.
- New hours, a newcomer or a shut tap move nothing until she deals or accepts a swap. A swap lasts after the tap is turned back on, but one that moves a loan ends with the loan.
- Removing a gardener gives their trees to the others for good, and takes out their pins.
- There can be eight gardeners, one for each color, with 1 to 40 whole hours each. A load within 5% of its share is called fair.

## The code

It's all in site/src.

| Files | What they hold |
|-|-|
| geometry, park, walks | The park, and the shortest walk from each tap to each tree |
| crew, care, rota, plan, ledger, names | The rules, and their claims |
| draft, balance, swaps | The searches, which only propose |
| wording, news | The sentences |
| desk, spotlight | The page's state |
| app, map/, panels/ | The views |

The page uses Stet's look, zoomable, data_table, undo, dialog, menus, toasts, tooltips, shortcuts and icons. A leaf's trees are a plain list and not a data_table, since a leaf is a sheet to print, with nothing to sort or select. The index is in a dialog and not in tabs, so that the leaves are always there to link to and print.
