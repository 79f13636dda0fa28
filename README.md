# Land Deal Runway

This page is a homebuilder's board of land deals. It shows when deposits stop being refundable, and when each town will run out of lots to build on. You can try a delay, or walking away from a deal, and see what that does to the money and the supply. It runs in the browser with no server, and saves the board there.

## Starting it

You need Stet, and Node 22.15 or later. Run this, and open http://127.0.0.1:8080:

    stet run --watch

A first visit shows a made-up builder, with a "Sample data" badge that goes at your first change. **Load the sample**, in the ⋯ menu, brings that builder back without the badge.

### An example

The page goes by your device's date, so these steps count from today. The months in parentheses are what you'd see in January 2027.

1. **Enter a town.** Choose **Start an empty board** from the ⋯ menu, and press **Add your first town**. Name it Alder, with 100 finished lots and 5 homes sold a month, and save.
2. **Enter a parcel.** Press **Add parcel**, and then **Add a deposit** twice. Fill in these fields, leave the others as they are, and save.

   | Field | What to enter |
   |-|-|
   | Name | Oak |
   | Offer starts | last month |
   | Cost, under Offer | 2000 |
   | Lots | 90 |
   | Land price | 2000000 |
   | Must close by | December 31 of the year after next |
   | Deposit 1 | 50000, due today, and nonrefundable from today |
   | Deposit 2 | 100000, due today, and nonrefundable from January 15 of next year |

3. **See when the town runs out.** Alder's badge says that it runs out 20 months from now (Sep 2028). Oak's lots are ready two months later, so a red band shows 10 missed sales.
4. **Try a delay.** Click Oak's bar, and press → three times. A card says "Oak, 3 months later" and "Alder loses 15 sales". The contract's dates stay where they were. Press **Put it back**.
5. **See what walking away loses.** Oak's details are beside the board. Walking away today loses $52,000, which is the first deposit and the offer's cost, and $100,000 is refunded. Press **Abandon parcel**, and the card says "Alder loses 70 sales". **Undo** brings the deal back.

### Reading the board

A town's green columns are its finished lots in each month, and a red band is a gap in supply. Each parcel under them goes through four stages, which are offer, investigation, permits and purchase. Its site work follows in one or more phases, each on a row with its lots, and a dashed line is a wait between two. A diamond is a day on which deposits turn nonrefundable, and a flag is the closing deadline.

To move a parcel, drag it either way, or focus it and press ← or →. Drag the end of a stage, a phase or a wait to change just that length. Escape cancels a drag. Click a parcel to see what walking away would lose today, on an earlier day or in a later month, to abandon or restore it, or to edit it.

**Coming up** lists the contracts' dates, and **By month** has the projection as a table and as CSV. The ⋯ menu saves the whole board to a file, and the folder button opens one.

## The rules

A rule that's **proved** holds for every input, though no proof rules out a step that stops with an error. The proofs cover the sums and the changes to the board. The page around them is **only tested**: what it draws, the CSV, reading its forms and the device's date, turning a drag into months, and saving.

### Lots and gaps

These are proved:

- **A phase's lots arrive at most once, in the month after its work ends.** A phase starts when the one before has ended and its own wait is over. Each parcel is in just one town, and never supplies more lots than it has.
- **Each lot is sold once.** A month's available lots are exactly the town's last count, plus the phases finished since and not given up, less the lots already sold. The town sells at each month's pace while it has lots, and a missed sale isn't made up later. The projection has each month once, in order.
- **Every gap in the months that you're looking at is found.** A month is in a gap just when it misses a sale, and each gap is a whole run of such months, with the sales that they miss. The gaps that a change opens are just the months that it makes worse, with the extra sales missed.

It's only tested which town is named as first to run out, and which earlier board a change is compared with.

### Counting a town's lots

A town's form offers this month's projected number as **Finished lots**. These are proved:

- **Leaving that number isn't a new count.** Your last count stays, no lot is added or lost, and the number is never refused. A new pace applies from this month on, and earlier months keep theirs.
- **Any other number, or a new town's, is your count** of the lots that were unsold when this month began. It's refused just when it's over a billion. Only phases that are ready after that month add to it.
- **Only you change a count.** No change to a parcel changes a town, and saving a town changes no other town and no parcel.

It's only tested which number the form offers, and that leaving it gives the same projection whether you change a parcel before or after you save the town.

### Moving a parcel

These are proved:

- **A delay never shifts a contractual deadline.** No move, abandoning or restoring changes a contract or another parcel. A new start, stage or phase in a parcel's form leaves its contract as it was.
- **A parcel that starts this month or later moves whole.** For one that started earlier, a move changes the length of the stage or phase under way. Once a phase is finished, it changes the next one's wait, until a month of the next one's work is over. A parcel that's finished or abandoned doesn't move.
- **A move goes as far as you asked, within bounds.** It can't start a parcel or a phase before this month, start a parcel after 2099, change work that's over, end work before this month does, or take a length outside its limits. Later phases follow, and keep their waits.
- **A move leaves the past alone.** It doesn't change what has been spent, which stages are over, or a finished phase's dates, lots and cost. It can't make another phase ready in this month or earlier.

These are only tested:

- **A card shows what a change did:** the money committed, any gap that opens from this month on, and any deadline that's missed. Its headline goes by the last phase. "Lots ready" gives each phase that moved, or the last if none did.
- **Put it back** takes back just what the card names, which is a run of moves, or abandoning or restoring.

### Money

A deposit is paid on its due date, turns nonrefundable as its other date begins, and counts toward the price. The rest of the price is paid as the purchase stage ends. The cost of a stage or a phase is paid in equal parts, at the end of each month that it's spread over, and nothing is paid for a wait. A delay or a hurry changes the work's length and not its cost, and work that ends early pays the rest as it ends.

These are proved:

- **Walking away loses exactly the nonrefundable deposits, plus money spent.** Until the purchase stage ends, that's those deposits and the work paid for, and the other deposits that were paid are refunded. After that, it's the whole price and that work, finished phases included. The loss and the refund are never negative, and add up to what was paid.
- **The totals committed and refundable** are what you'd lose and get back by walking away from every open deal today. A deal is open until it's abandoned or its last phase ends. No move changes these totals.
- **"Committed before permits"** is the first three stages' cost, plus the deposits that are nonrefundable when permits end.
- **"To pay in 12 months"** is what's still to be paid after today, in this month and the next eleven.

Rounding, as in $71k, is only tested.

### Abandoning a parcel

**Abandon parcel** records the day in **Walked away on**. These are proved:

- **The parcel loses what walking away on that day would have lost,** going by its dates and costs as they are now, and gets that day's refund. Just that loss is added to the total. It doesn't change with time, with a move or by abandoning again.
- **A day is accepted just when** the parcel is open today, the day isn't after today, and no phase has been finished since. So the earliest day is the first of the month in which the latest finished phase was ready. Any other day changes nothing.
- **The town keeps the finished phases, and gets no more.** An abandoned parcel supplies just the phases that were ready in or before that day's month, going by their dates as you later correct them, and never its last phase.
- **Part of the loss went into the lots that you keep.** That's their phases' cost, plus their share by lots of the price and the four stages' cost together, rounded down to a dollar. It's never more than the loss.
- **Abandoning and restoring change only the day of abandoning,** and neither takes a finished phase from the town. So a restored parcel is taken never to have stopped.

These are only tested:

- **Left alone, the field means the day on which you press the button,** even just after midnight. A day that you've entered stays as it is. The field goes back to today after abandoning, and when the details close or show another parcel.
- **Entering a day changes only the figures above the button,** and Enter doesn't press it. Once it's pressed, the details, the card and "Lost by walking away" go by that day.
- **A refused day has its reason under the field,** and meanwhile the figures are today's. An empty date, or one before 2000, is refused too.

### Contract dates

These are proved:

- **The list behind Coming up has every date that can still cost you.** It has each deposit's two dates and each closing deadline once, with its amount, soonest first, and nothing else. It leaves out only abandoned parcels, bought land, and a deposit's dates that are past or after the planned closing month. The list in a parcel's details leaves out nothing.
- **A parcel that's neither bought nor abandoned is late** just when it's planned to close after its deadline's month. It still supplies its lots.
- **A diamond's sum leaves out no deposit.** Each day on which any of a parcel's deposits turn has just their sum and their number, and no other day has one.

These are only tested:

- **Deposits that turn on one day share a diamond.** Its tip gives their sum and their number, and the sum is beside it if there's room.
- **On the day that a deposit turns,** Coming up has it as "Already nonrefundable", and the details gray it. The figure at the top gives the next deposit whose day is after today.
- **A late parcel is flagged in red,** with its months late, until you hurry it or enter the seller's extension.
- **A closing deadline that has gone by has a warning** in Coming up, from the next day for as long as it's listed: "The deadline has passed. Check that it closed." A late plan keeps its own warning instead.

### Editing a parcel

The form can correct anything, including the past and an abandoned parcel. These are proved:

- **A new length for work that began before this month is a delay or a hurry,** and its cost stays spread as it was, even if the work was taken to be over. A cost is spread anew just when you retype the length, and either the work hadn't begun or you tick "The old length was a mistake". Whether it had begun goes by the parcel before the save.
- **So typing a longer length for the work under way changes nothing that's been spent,** if you leave the box, that work's cost and all that comes before it as they were.
- **No save changes an open or abandoned parcel's Lost figure until you've agreed** to the true sums before and after. That figure is its loss on the day that it was abandoned, or else today's. No other save asks anything.
- **Removing phases that were given up never takes a kept phase's lots.** If a save leaves an abandoned parcel's start, stages and kept phases alone, it still supplies the same lots from those in the same months. So a given-up phase has to stay after the kept ones.
- **A save is refused just when** the parcel has been deleted, or else the chosen town has, or else a phase that's now kept would be last. It then asks nothing and changes nothing. So only a form that was opened to add a parcel can put one on the board.
- **A save that isn't refused or asked about stores what was entered.** No save changes another parcel.

These are only tested:

- **Save closes the form only when the board has what you typed.** After a refusal or a no, the form stays as you typed it. A refusal for a kept phase says which lots would go.
- **It takes a yes to agree, and a yes is for just those sums.** It's one step for Undo. If a new day changes the sums while the question is open, the page asks again.
- **The form adds a phase at the end, and removes any but the first.** Those left keep their waits and how their costs are spread.
- **A field's reason is directly under that field,** and wraps to its width. Reasons push things down, but every field and remove button keeps its row, column and width. A reason about all the phases is under them, and one about all the deposits or the whole form is at its end. The widths beside a scroll bar were only checked by hand.
- **A date that's half typed as you press Save or Abandon parcel is refused,** with a reason, however and wherever you press the button. It stays refused until you enter it again. If the browser would have filled it in, as it makes 01 of a lone 0, the field is emptied.
- **A money field takes a leading dollar sign,** as in $800,000.
- **Deleting an abandoned parcel, or its town, takes its loss out of the total.**

### Saving, Undo and other tabs

It's proved that **a parcel from before there were phases gives the same figures,** as one phase. It keeps its contract, its day of abandoning, its stages' dates, what its work has cost by each month, and which lots it supplies and when.

It's checked each time that **a board from the browser or a file is sound.** It's refused if an id is repeated, a parcel has no town, a number or a date is out of range, a parcel's phases are outside their limits or its first has a wait, deposits come to more than the price, or one turns nonrefundable before it's due. The forms refuse such numbers, dates, phases and deposits too.

These are only tested:

- **An earlier version's board or file opens with the same figures,** and its parcels move as they did.
- **Each change is saved at once, and Undo (Ctrl+Z) takes it back.** A drag is one step for Undo and Redo, and so is one hold of an arrow key, unless it moves nothing. Separate presses are separate steps.
- **The page asks** before it replaces your whole board, and before Escape or a reload discards what you've typed in a form.
- **A tab catches up with the others** when you return to it, and before each change. It reads the device's date again then too. A delay keeps an extension that another tab entered.
- **A parcel's form says when another tab has deleted something.** If that's the chosen town, the reason is under **Town**, and you can choose another. If it's the parcel, or its own town, the form says that instead, and saving works again once the parcel is back. If another tab changes the parcel or deletes the town during the question about the loss, nothing is saved, and the form says so.

## Limits

**Sizes.** A parcel is bought once, and has 1 to 8 phases, with up to 100,000 lots in all. A stage or a phase takes 1 to 120 whole months. The only breaks are the waits before later phases, of 0 to 120 months. A town sells a whole number of homes a month, which is steady until you change it. Money is in whole dollars, and dates run from 2000 to 2099. Gaps are looked for only 3, 5 or 8 years ahead, as you choose.

**The page takes your plan to have happened.**

- Work is taken to go as planned unless you move it, and nobody confirms a closing. The land counts as bought once its planned closing month is over, even if that was late or nobody looked at the board. Its whole price is then committed, and its deadline and any warning go.
- Coming up doesn't list the planned closing, so the money committed can rise to the whole price overnight. A deposit that would have turned later is then no longer refundable, though its diamond stays hollow until its day.
- A deadline is compared by month, so a June closing meets a deadline of June 15.
- A board that's updated very late may refuse the true day of abandoning. If a phase was never really finished, correct the parcel first.
- To change the day of abandoning, you have to restore the parcel and abandon it again. A phase that was planned to end meanwhile is then finished, and limits the day. If that's the last phase, the parcel can't be abandoned. **Put it back** or Undo brings back the old day.
- Abandoned land has no resale value.
- If the device's date is before a town's count, its projection starts at the count, and the page warns of that.

**The page can't know whose lots you counted.** It takes a count to include every phase that's ready in or before the count's month, and no other. It gives no warning when a later change makes that wrong. So correct the parcel first, and then count again, in these cases:

- You counted a phase's lots, and it's now ready after that month. They'd be sold twice.
- You left a phase's lots out, and it's now ready in or before that month, because you corrected, added or restored it. They'd never arrive.
- You counted a phase's lots, and have since changed their number, removed the phase or given it up, or deleted its parcel or moved it to another town. After a move, both towns can have those lots, so count both.
- The board is from an earlier version, which took each town's last save as its count, and that number was wrong.

**Some changes can take lots away or change a loss, with no question about that.**

- No proof covers **Put it back**, Undo, Redo, opening a file or the ⋯ menu, and they can do both. A run of moves goes on past the end of a month, so putting it back can put the closing in the past.
- Retyping or removing a kept phase, retyping the dates before it, or choosing another town is a correction, and can take its lots away.
- Nothing is asked about a new parcel, or one that's finished and not abandoned, even if the save reopens it.

**The form can't do everything.**

- A new cost is the whole stage's or phase's, paid months included, so for work that has begun it changes the money spent. You can't add a cost to just the months that are left.
- A drag or a + or − button never spreads a cost anew. So for work that hasn't begun, the same delay can give a different later loss by button and by form.
- If you left a half-typed date, or that part of it, and the browser filled it in, it's taken as it's shown. So is a lone 1 for a day that you meant to be 19.
- On a phone, you may have to scroll to a reason about all the phases.

**The board is only in this browser, so save it to a file now and then.**

- Undo works until the page is reloaded or another tab saves. It keeps just the last 200 steps, so an older change, even a deletion, can't be taken back.
- A browser that's killed can lose its last minute of changes.
- If the browser can't save, as when its storage is full, the page says so only once. A form still closes and later changes look saved, and a reload loses them without asking.
- If the saved board can't be read, the page says so and shows the sample. The first change, even one arrow key, then replaces that board unasked. The browser keeps a copy under "board.unread", which the page can't open.
- Once this page has saved a board, a version from before there were phases can't read it, so reload any tab that still has one open.

**Two tabs can clash.**

- If they save at the same instant, one's change may be lost. An open form that hasn't yet heard of another tab's save overwrites what that tab changed in the same parcel or town.
- A parcel's deposits count as one field, and so do its four stages. So **Keep mine** drops the other tab's change to a different deposit or stage, without showing it.
- In a town's form the later save of a field wins. Saving a town that another tab has deleted adds it again, without its parcels.

**Stet's pages are experimental,** and this one has only been tried in Chromium.

## The code

    stet test     # some of the tests need Chromium
    stet prove

The page is `Page`, in site/src/app.stet. Beside it, rules/ has the types, the plain functions and their claims, state/ has what the page remembers, and views/ has what it draws.

| To read about | Start in site/src at |
|-|-|
| Lots and gaps | rules/parcel/lots.stet and rules/supply.stet |
| Counting | rules/town_entry.stet |
| Moving | rules/parcel/moving.stet and rules/schedule.stet |
| Money | rules/parcel/loss.stet and rules/cash.stet |
| Abandoning | rules/parcel/abandoning.stet |
| Contract dates | rules/contract.stet and rules/deadlines.stet |
| Editing | rules/parcel_entry.stet, rules/saving.stet and views/parcel_form.stet |
| Saving, Undo and other tabs | rules/board.stet, state/plan.stet and state/followed_parcel.stet |

Tests sit beside what they test, and the page tests share the helpers in testing/. The example above is a test in app.tests. Two slow models check the rules, in rules/phase_model.tests and rules/town_entry.tests. The folder saved/ records the layout of a saved board, and rules/parcel_v1.stet reads a parcel from before there were phases.

The compiler checks that only the two forms, **Put it back** and the sample put a single parcel or town on the board, and that a parcel's form does so through the rule that guards its loss. Those claims are in app.stet. A new date field, or a button that records one, should come from views/date_inputs.stet, which refuses a half-typed date.

The page uses Stet's look, icons, dialog, menus, tabs, toasts, tooltips, shortcuts, the file button from uploads, extra/data_table and extra/undo. It leaves out extra/sortable, since a parcel is dragged through time and not into an order; extra/zoomable, since panning would compete with that drag; and extra/panes, since the side column moves under the board on a narrow screen. Stet has no part for charts, so those are drawn here.
