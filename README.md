# Land Deal Runway

A homebuilder's board of land deals. It shows when deposits stop being refundable, and when each town will run out of lots to build on. It runs in the browser with no server, and saves the board there.

    stet run --watch    # serves it at http://127.0.0.1:8080, with Node 22.15 or later
    stet test           # some of the tests need Chromium
    stet prove

It's written in Stet, whose pages are experimental. It has only been tried in Chromium.

## Using it

A first visit shows a made-up builder. For your own deals, choose **Start an empty board** from the ⋯ menu, add a town, and then add its parcels.

- **Read a town.** The green columns are its finished lots in each month, and a red band is a gap in supply. Under them are its parcels. A diamond is the day that a deposit turns nonrefundable, and a flag is the closing deadline.
- **Drag a parcel** either way, or focus it and press ← or →. Drag the end of a stage to change just that stage. A card shows the money committed, any gap that opens and any deadline that's missed. Escape cancels a drag.
- **Click a parcel** to see what walking away would lose, to abandon or restore it, or to edit its contract.
- **By month** has the projection as a table and as CSV. The ⋯ menu saves the whole board to a file, and the folder button opens one.

Each change is saved at once. Undo (Ctrl+Z) works until the page is reloaded or another tab saves.

## Counting a town's lots

A town's projection starts from your last count of its finished lots. The town's form offers this month's projected number as **Finished lots**.

- **Leave that number, and it isn't a new count.** Your last count stays, so it makes no difference whether you change a parcel before or after you save the town.
- **A different number, or a new town's, is your count** of the lots that were unsold when this month began. It stands until you type another. Only parcels that are ready after that month add to it.
- **A new pace applies from this month on.** Earlier months keep the pace that they had.

**The page can't know whose lots you counted.** It takes a count to include every parcel that's ready in or before the count's month, and no other. So correct the parcel first, and then count again, if:

- you counted a parcel's lots, and it's now ready after that month. They'd be sold twice.
- you left a parcel's lots out, and it's now ready in or before that month, because you corrected, added or restored it. They'd never arrive.
- you counted a parcel's lots, and have since changed their number, moved it to another town, or abandoned or deleted it. The count doesn't follow. After a move, count both towns.

A board from an earlier version of the page opens with the same figures, and each town's last save in that version is its count. Count again if that number was wrong.

## The rules, and what's proved

The claims are in site/src/rules, and hold for every call that returns.

| Rule | Proved | Only tested |
|-|-|-|
| Lots count only after site work ends, and each is sold once. | A month's available lots are exactly the town's counted stock, plus the lots finished since on parcels that aren't abandoned, less those sold earlier. The town sells at each month's pace while it has lots. Each parcel is listed once, in one town. | Picking out the months to show, dating the gaps, and comparing them before and after a change. |
| Only you change a town's count. | Saving a town with the number that was offered keeps its count and that count's month, and so adds no lot and loses none, whatever becomes of its parcels. A new pace in that save applies from this month, and earlier months keep theirs. Any other number, or a new town's, is the count for this month. No change to a parcel changes a town. | Which number the form offers, that the saved town is put on the board, and that the order of edits leaves the month-by-month figures the same. |
| Abandoning loses exactly the nonrefundable deposits, plus money spent. | Before closing, the loss is those deposits plus the work paid for. After it, the loss is the whole price plus that work. What's lost and what's refunded are never negative, and add up to what was paid. Abandoning twice changes nothing. | Which month the land closes in, when a deposit counts as paid, how a stage's cost is spread over its months, and that the loss stays fixed afterward. |
| A delay never shifts a contractual deadline. | A move changes no contract and no other parcel. It doesn't change what the work has cost so far or which stages are over. The lots never move the wrong way, or further than asked. | That a move goes as far as it should, and that a late closing is flagged. |

All that the page draws, and its totals, forms, dragging, undo and saving, are only tested.

## Late closings, abandoned land and missed sales

- **A parcel that would close late is flagged, and still supplies lots.** It's red until you hurry it or enter the seller's extension. The deadline is compared by month, so a June closing meets a deadline of June 15.
- **Abandoned land has no resale value.** If it has been bought, its whole price is lost.
- **Missed sales are lost.** A sale that finds no lot isn't made up later.

## Other things that it assumes

- Stages are whole months, and follow one another with no break. Work is taken to happen as planned unless you move it, and a restored parcel is taken never to have stopped.
- A stage's cost is paid in equal parts at the end of each month that was entered for it. A drag changes its length and not its cost. The form can correct anything, including the past.
- A deposit is paid on its due date, is nonrefundable from the start of its other date, and counts toward the price. The rest of the price is paid as the purchase stage ends.
- Dragging a parcel that hasn't begun moves its start. Dragging one that's under way changes its current stage. A parcel whose lots are finished can't be dragged or abandoned.
- A town sells a whole number of homes a month, which is steady until you change it.
- Gaps are looked for only as far ahead as you've chosen: 3, 5 or 8 years. Money is in whole dollars, and dates run from 2000 to 2099.

## The code

In site/src, rules/ has the types and plain functions, state/ has what the page remembers, and views/ has what it draws. Tests sit beside what they test. saved/ records the layout of a saved board.

The page uses Stet's look, icons, dialog, menus, tabs, toasts, tooltips, shortcuts, the file button from uploads, extra/data_table and extra/undo. It leaves out extra/sortable, since a parcel is dragged through time and not into an order; extra/zoomable, since panning would compete with that drag; and extra/panes, since the side column moves under the board on a narrow screen. Stet has no part for charts, so those are drawn here.
