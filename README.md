# Land Deal Runway

A homebuilder's board of land deals. It shows when deposits stop being refundable, and when each town will run out of lots to build on. It runs in the browser with no server, and saves the board there.

    stet run --watch    # serves it at http://127.0.0.1:8080, with Node 22.15 or later
    stet test           # some of the tests need Chromium
    stet prove

It's written in Stet, whose pages are experimental. It has only been tried in Chromium.

## Using it

A first visit shows a made-up builder. For your own deals, choose **Start an empty board** from the ⋯ menu, add a town, and then add its parcels. The sample's badge goes at the first change, and **Load the sample** shows none.

- **Read a town.** The green columns are its finished lots in each month, and a red band is a gap in supply. Under them are its parcels. A diamond is the day that a deposit turns nonrefundable, and a flag is the closing deadline. Each phase has a row with its lots, and a dashed line is a wait.
- **A parcel's deposits that turn on one day share a diamond.** Its tip gives their sum and how many they are, and the sum is beside it if there's room. **Coming up** and the details list each.
- **Drag a parcel** either way, or focus it and press ← or →. Drag the end of a stage, a phase or a wait to change just its length. A card shows the money committed, any gap that opens and any deadline that's missed. **Put it back** takes back just what the card names: a run of moves, or abandoning or restoring. A run of moves goes on past the end of a month, so putting it back can put the closing in the past and change the loss, unasked. Escape cancels a drag.
- **Click a parcel** to see what walking away would lose, today, on an earlier day or in a later month, to abandon or restore it, or to edit its contract.
- **By month** has the projection as a table and as CSV. The ⋯ menu saves the whole board to a file, and the folder button opens one.

Each change is saved at once, and Undo (Ctrl+Z) works until the page is reloaded or another tab saves. It keeps just the last 200 steps, so an older change, even a deletion, can't be taken back. A drag is one step for Undo and Redo, and so is one hold of an arrow key, unless it moves nothing. Separate presses are separate steps.

The page asks before it replaces your whole board, and before Escape or a reload discards what you've typed in a form.

Save to a file now and then. A browser that's killed can lose its last minute of changes, and if two tabs save at the same instant, one's change may be lost. An open form that hasn't yet heard of another tab's save overwrites what that tab changed in the same parcel or town. Returning to a tab brings it up to date. When two tabs' edits to a parcel clash, its deposits count as one field, and so do its first four stages. So **Keep mine** drops the other tab's change to a different deposit or stage, without showing it. In a town's form the later save of a field wins, and saving a town that another tab has deleted adds it again, without its parcels.

If the browser can't save, as when its storage is full, the page says so only once. Later changes look saved, and a reload loses them without asking.

If the saved board can't be read, the page says so and shows the sample. The first change, even one arrow key, then replaces that board unasked. The browser keeps a copy under "board.unread", which the page has no way to open.

## Building in phases

A parcel is bought once, and its site work has 1 to 8 phases. Each has its own lots, months and cost, and the parcel's lots are their sum, up to 100,000. Each after the first has a wait of 0 to 120 months from the end of the one before, in which nothing is paid. What's said below of a stage's length and cost goes for each phase.

- **A phase's lots are ready the month after its work ends.** The parcel is open until its last phase ends.
- **The form adds a phase at the end, and removes any but the first.** Those left keep their waits and how their costs are spread. A typed wait can correct the past.
- **Whatever moves, the later phases follow,** and keep their waits. A wait can move until a month of its phase's work is over, and no move starts a phase before this month.
- **Once a phase is finished, dragging the parcel changes the next one's wait** while that can move. From the second month of that phase's work, it changes its length.
- **The card's headline goes by the last phase.** Its "Lots ready" gives each phase that moved, or the last if none did.
- **Abandoning gives up the unfinished phases.** Those that were ready in or before the month of the day that it records stay in the town's supply, going by their dates as you later correct them. The last phase never stays.
- **So a save that would make a kept phase the last is refused.** Nothing is asked or saved, and the form says which lots would go. A given-up phase has to stay after the kept ones.
- **Lost includes the finished phases.** A line under it says how much went into the lots that you keep. That's their phases' cost, plus their share by lots of the price and the first four stages' cost together, rounded down to a dollar.

A board or a file from before there were phases opens with the same figures, and each parcel as one phase. Once this page has saved it, the earlier page can't read it, so reload any tab that still has that one open.

## The day that you walked away

**Abandon parcel** records the day in **Walked away on**, and the parcel loses exactly what walking away on that day would have lost. The details, the card and "Lost by walking away" go by that day. The card's lost sales are still those from this month on.

- **Left alone, the field means the day on which you press the button,** even just after midnight. A day that you've entered stays as it is. The field goes back to today when the details close or show another parcel, and after abandoning.
- **Entering a day changes only the figures above the button.** Nothing on the board changes until you press it, and Enter in the field doesn't press it.
- **A day that can't be taken is refused,** with the reason under the field, and meanwhile the figures are today's. That's an empty or half-typed date, one before 2000, and one after today.
- **So is a day before a finished phase's lots were ready,** since abandoning never takes those from the town. The earliest day is the first of the month in which the latest finished phase was ready. So a board that's updated very late may not take the true day. If the phase was never really finished, correct the parcel first.
- **To change an abandoned parcel's day, restore it and abandon it again.** Restoring takes its work never to have stopped, so a phase that was planned to end meanwhile is then finished, and limits the day. If that's the last phase, the parcel can't be abandoned. **Put it back** or Undo brings back the old day.

## Editing a parcel

- **A field's reason is directly under that field,** and wraps to its width. Reasons push things down, but every field and remove button keeps its row, its column and its width. A reason about all the phases is under them, and one about all the deposits or the whole form is at its end. On a phone, you may have to scroll to the one about the phases.
- **A money field takes a leading dollar sign,** as in $800,000.
- **A new length for a stage that began before this month is a delay or a hurry.** Its cost stays spread over the months that it was, as with a drag. That goes for a stage that the board took to be over, too. Whether it began is judged by the parcel as it was before the save.
- **For a mistyped length, tick "The old length was a mistake".** Every length that you retype in that save then spreads its stage's cost anew. So does a new length for a stage that begins this month or later, without the box. A drag or a + or − button never spreads a cost anew, so for work that hasn't begun, the same delay can give a different later loss by button and by form.
- **A new cost is the whole stage's cost, paid months included.** The form can't add a cost to just the months that are left, so a new cost for a stage that began before this month changes the money spent.
- **A save that would change the parcel's Lost figure asks first,** and gives both sums. That's its loss on the day that it was abandoned, or else today's. A no leaves the form as you typed it, and a yes is one step for Undo. Nothing is asked about a new parcel, or one that's finished and not abandoned, even if the save reopens it.
- **A yes is for just those sums.** If a new day changes them while the question is open, the page asks again. If another tab changes the parcel or deletes its town meanwhile, nothing is saved, and the form says so.
- **Saving never brings back a deleted parcel.** If another tab has deleted it, or its town, the save changes nothing, and the form says so and stays as you typed it. If that tab brings the parcel back, saving works again.
- **Save closes the form only when the board has what you typed.** If another tab has deleted the town that you chose, the save changes nothing, and the form stays as you typed it, with a reason under **Town**. Choose another town, and it saves. If the parcel has gone too, the form says that instead.
- **An abandoned parcel can be corrected** in the same way. Deleting it, or its town, takes its loss out of the total.

## Half-typed dates

**A date that's half typed as you press Save or Abandon parcel is refused,** with a reason, however and wherever you press the button. It stays refused until you enter it again. If the browser would have filled it in, as it makes 01 of a lone 0, the field is emptied.

If you had already left the field, or that part of it, and the browser filled it in, the date is taken as it's shown. So is a lone 1 for a day that you meant to be 19, since that's a whole date.

## Counting a town's lots

A town's projection starts from your last count of its finished lots. The town's form offers this month's projected number as **Finished lots**.

- **Leave that number, and it isn't a new count.** Your last count stays, so it makes no difference whether you change a parcel before or after you save the town.
- **A different number, or a new town's, is your count** of the lots that were unsold when this month began. It stands until you type another. Only phases that are ready after that month add to it.
- **A new pace applies from this month on.** Earlier months keep the pace that they had.

**The page can't know whose lots you counted.** It takes a count to include every phase that's ready in or before the count's month, and no other, and gives no warning when a later change makes that wrong. So correct the parcel first, and then count again, if:

- you counted a phase's lots, and it's now ready after that month. They'd be sold twice.
- you left a phase's lots out, and it's now ready in or before that month, because you corrected, added or restored it. They'd never arrive.
- you counted a phase's lots, and have since changed their number, removed the phase or given it up, or moved its parcel to another town or deleted it. The count doesn't follow. After a move, both towns can have those lots, so count both.

A board from an earlier version of the page opens with the same figures, and each town's last save in that version is its count. Count again if that number was wrong.

## The rules, and what's proved

Each rule below is followed by the part of it that's proved. The claims are in site/src/rules.

**Where the proofs stop.** These gaps are shared by all the rules.

- **They cover the sums and the changes to the board, and not the page around them.** What it draws, the CSV, reading its forms and the device's date, refusing a half-typed date, turning a drag into months, and saving are only tested.
- **Taking a change back, or replacing the board, is only tested.** That's **Put it back**, Undo, Redo, opening a file and the ⋯ menu. They can take away finished lots, or change a loss.
- **They take your counts and dates to be right.** A lot that you counted can still be sold twice if its phase is then moved past the count (see "Counting a town's lots").
- **They don't rule out a panic,** which is a step that stops with an error.

### Lots

**Each phase's lots arrive at most once, only after its own work ends, and each is sold once.**

- A month's available lots are exactly the town's last count, plus the phases finished since and not given up, less the lots already sold.
- The town sells at each month's pace while it has lots. The projection has each month once, in order.
- Each phase starts when the one before has ended and its own wait is over.
- Each parcel is in just one town, and never supplies more lots than it has.

**No move, abandoning or restoring takes a finished phase's lots from its town, or changes what that phase cost.**

- A move leaves a finished phase's dates, lots and cost as they were. It can't make another phase ready in this month or earlier.
- Abandoning and restoring change only the day of abandoning, and restoring gives up no phase.
- Whichever day it records, abandoning keeps all the lots that are ready by this month, and no later ones. The loss includes their phases' whole cost.
- An abandoned parcel supplies just the phases that were ready by that day's month, and never its last phase.

**Removing phases that were given up never takes a kept phase's lots from the town.**

- If a save leaves an abandoned parcel's start, stages and kept phases alone, it still supplies those phases, with the same lots in the same months. That holds whatever the save does to the phases after them.
- A save is refused on this ground just when a phase that's now kept would be last, and the chosen town is still there. The board is then unchanged, and nothing is asked.
- *Not covered:* retyping or removing a kept phase, retyping the dates before it, or choosing another town. Those are corrections, and can still take its lots away.

**Every gap in supply is shown, as far ahead as you're looking.**

- A projected month is in a gap just when it misses a sale. Each gap is a whole run of such months, with the sales that they miss.
- The gaps that a change opens are just the months that it makes worse, with the extra sales missed.
- *Only tested:* which town is named as first to run out, and which earlier board a change is compared with.

**Only you change a town's count.**

- No change to a parcel changes a town, and saving a town changes no other town and no parcel.
- Saving a town with the number of lots that its form offered keeps your last count, and adds or loses no lot. That number is never refused.
- A new pace in that save applies from this month, and earlier months keep theirs.
- Any other number, or a new town's, is this month's count. It's refused just when it's over a billion.
- *Only tested:* which number the form offers, and that the order of your edits makes no difference.

### Money

**Abandoning loses exactly the nonrefundable deposits, plus money spent.**

- Until the purchase stage ends, the loss is those deposits plus the work paid for, and the other deposits that were paid are refunded. After that, it's the whole price plus that work. "Other things that it assumes" says when work is paid for.
- The loss and the refund are never negative, and add up to what was paid.
- Abandoning adds just that loss to the total, and changes no other parcel. The loss doesn't change with time, with a move or by abandoning again.
- What went into the lots that you keep is the sum given in "Building in phases", and is never more than the loss.

**A parcel abandoned on an earlier day loses exactly what walking away on that day would have lost.**

- It gets that day, and that day's loss and refund, going by its dates and costs as they are now.
- A day is accepted just when the parcel is open today, the day isn't after today, and no phase has been finished since. Any other day changes nothing.
- *Only tested:* that entering a day changes nothing until you press the button, when the field goes back to today, and refusing a date that's empty, half typed or before 2000.

**Lengthening the stage or phase under way never changes what's been spent, unless you call it a mistake.**

- That holds for a drag. It holds for the form too, if you leave that work's cost, and all that comes before it, as they were.
- The form spreads a cost anew just when you retype that work's length, and either you tick the box or the work hadn't begun before this month.
- *Only tested:* that the form keeps track of which phase is which when one is removed.

**No save of an open or abandoned parcel's form changes its Lost figure until you've agreed.**

- A save that would change the figure saves nothing, unless you've agreed to the true sums before and after.
- Any other save asks nothing. It stores what was typed, unless the parcel or the town has gone, or a kept phase would be last. No other parcel changes.
- *Only tested:* that it takes a yes to agree.

**Saving a form never brings back a deleted parcel.**

- Only a form that was opened to add a parcel can put one on the board. Any other is refused as deleted just when its parcel has gone, and then changes nothing.
- *Only tested:* that the form knows which kind it is, reads another tab's latest save first, and stays as you typed it.

**Save never closes a parcel's form unless the board then has what you typed.**

- A save that isn't refused or asked about leaves the parcel on the board as it was entered.
- It's refused for its town just when that has gone and the parcel hasn't been deleted, and then changes nothing.
- *Only tested:* that the form closes only after a save that stored the parcel, stays as you typed it otherwise, and puts each reason under its field. That the fields keep their widths when reasons bring a scroll bar was only checked by hand, since the tests' browser hides scroll bars.
- *Not covered:* the browser keeping the board, as when its storage is full (see "Using it").

**The money committed is shown.**

- The totals committed and refundable are what you'd lose and get back by walking away from every open deal today. No move changes them.
- "Committed before permits" is the first three stages' cost, plus the deposits that are nonrefundable when permits end.
- "To pay in 12 months" is what's still to be paid after today, in this month and the next eleven.
- *Only tested:* rounding, as in $71k.

### Contract dates

**A delay never shifts a contractual deadline.**

- No move, abandoning or restoring changes a contract or another parcel. A new start, stage or phase in a parcel's form leaves its contract as it was.
- A move goes as far as you asked, within the limits in "Other things that it assumes". It doesn't change what has been spent, or which stages are over.
- Later phases follow a move and keep their waits, and none is made to start before this month.
- A parcel that's neither bought nor abandoned is late just when it's planned to close after its deadline's month.
- *Only tested:* the number of months late, which phases the card lists, and that a delay keeps an extension that another tab entered.

**Every contract date that can still cost you is listed.**

- The list behind **Coming up** has each deposit's two dates and each closing deadline once, with its amount, soonest first, and nothing else.
- It leaves out only abandoned parcels, bought land, and a deposit's dates that are past or after the planned closing month. The list in a parcel's details leaves out nothing.
- *Only tested:* the labels and warnings beside the dates, and picking the next deposit to turn nonrefundable.

**A diamond's sum leaves out no deposit.**

- Each day on which any of a parcel's deposits turn nonrefundable has just their sum and their number, and no other day has one.
- *Only tested:* drawing those days as diamonds, and their tips and amounts.

### Saved boards

**A parcel from before there were phases gives the same figures as it did.**

- It keeps its contract, its day of abandoning, its stages' dates, what its work has cost by each month, and which lots it supplies and when.
- *Only tested:* reading the old board or file, and that such a parcel moves as it did.

**Checked as it runs.** A board that's read from the browser or a file is refused if an id is repeated, a parcel has no town, a number or a date is out of range, a parcel's phases are outside their limits or its first has a wait, deposits come to more than the price, or one turns nonrefundable before it's due. The forms refuse such numbers, dates, phases and deposits too.

## Contract dates, abandoned land and missed sales

- **A deposit turns nonrefundable as its day begins.** That day, **Coming up** has it as "Already nonrefundable", and the parcel's details gray it as a past date. The figure at the top gives the next deposit whose day is after today.
- **Nobody confirms a closing.** The land is taken to be bought once its planned closing month is over, even if nobody has looked at the board. Its deadline then leaves **Coming up**, and its whole price counts as committed. **Coming up** also leaves out a deposit's dates after that month, until a delay brings them in.
- **Coming up doesn't list the planned closing.** So the money committed can rise to the whole price overnight, with no date listed for it. A deposit that would have turned later is then no longer refundable, though its diamond stays hollow until its day.
- **A parcel that would close late is flagged, and still supplies lots.** It's red until you hurry it or enter the seller's extension, or until its planned closing month is over. It's then taken to be bought, and no warning stays. The deadline is compared by month, so a June closing meets a deadline of June 15.
- **A closing deadline that has gone by has a warning** in **Coming up**, from the next day for as long as it's listed: "The deadline has passed. Check that it closed." A late plan keeps its own warning instead.
- **Abandoned land has no resale value.** If it has been bought, its whole price is lost.
- **Missed sales are lost.** A sale that finds no lot isn't made up later.

## Other things that it assumes

- Stages are whole months, and follow one another with no break but a phase's wait. Work is taken to happen as planned unless you move it, and a restored parcel is taken never to have stopped.
- A stage's cost is paid in equal parts at the end of each month that it's spread over. A delay or a hurry changes its length and not its cost, and a stage that ends early pays the rest as it ends. The form can correct anything, including the past.
- A deposit is paid on its due date, is nonrefundable from the start of its other date, and counts toward the price. The rest of the price is paid as the purchase stage ends.
- Dragging a parcel that starts this month or later moves its start. Dragging one that started earlier changes its current stage, until a phase is finished. A parcel whose lots are all finished can't be dragged or abandoned.
- A move can't start a parcel before this month or after 2099, change a stage that's over, end one before this month does, or take one outside 1 to 120 months.
- A town sells a whole number of homes a month, which is steady until you change it.
- Today is the device's date, which is read again for each change. If that's before a town's count, its projection starts at the count, and the page warns of that.
- Gaps are looked for only as far ahead as you've chosen: 3, 5 or 8 years. Money is in whole dollars, and dates run from 2000 to 2099. A town's form always takes the number of lots that it offered, and any other up to a billion.

## The code

In site/src, rules/ has the types and plain functions, state/ has what the page remembers, and views/ has what it draws. Tests sit beside what they test, and rules/phase_model.tests compares phases with a slow model. saved/ records the layout of a saved board, and rules/parcel_v1.stet reads a parcel from before there were phases.

The compiler checks that only the two forms, **Put it back** and the sample put a single parcel or town on the board, and that a parcel's form does so through the rule that guards its loss (site/src/app.stet).

The page uses Stet's look, icons, dialog, menus, tabs, toasts, tooltips, shortcuts, the file button from uploads, extra/data_table and extra/undo. It leaves out extra/sortable, since a parcel is dragged through time and not into an order; extra/zoomable, since panning would compete with that drag; and extra/panes, since the side column moves under the board on a narrow screen. Stet has no part for charts, so those are drawn here.
