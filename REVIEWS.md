# Reviews

Bugs 1 to 5 below have been fixed, and so has the owner's item 1. The owner has left the other items as the page has them, and README.md gives each as a limit.

## January 8, 2027, second review, at 32f1fc1

This review looked where the one below didn't, and found three small bugs. None makes a loss, a total or a projection wrong for the board as it's stored. The code hasn't changed since that review, so its two bugs are still open. The cases start from the same Oak in Alder, on January 22, 2027 unless they give a day.

### Bugs

**3. Undo silently stops after 200 changes, so a deleted parcel can be gone for good.**

- **Input.** Add a parcel, Elm, whose offer starts in June 2027. Delete Oak, and the page says "Undo brings it back". Focus Elm's bar, hold → for 100 repeats, and hold ← for 100 to bring it home. That's about seven seconds at a usual repeat rate. Then Undo until the button is gray.
- **Right answer.** Oak is back. README.md says that Undo works until the page is reloaded or another tab saves, and neither happened. Deleting asks no question, so Undo is its only safeguard.
- **What it did.** Undo took back the 200 moves and stopped. Oak and its contract were gone, and nothing on the page or in README.md gives a limit.

**4. A half-typed date in a parcel's form is saved as a contract date that nobody typed.** This is like bug 2, but in the form, and it doesn't matter where the button is hit.

- **Input.** On January 10, 2027, open Oak's form in Chromium. Click the month in **Must close by**, and type just `0`, so that it reads 00/30/2027. Click **Save**.
- **Right answer.** It's refused, and the deadline stays September 30. The form does refuse it if you press Enter in place of clicking, and README.md says that the forms refuse a date that's out of range.
- **What it did.** The form closed with no question, the deadline became January 30, 2027, and Oak was flagged "Closes 1 month late". A lone `0` in the day saved September 1. In deposit 2's **Nonrefundable from**, on January 22, it saved January 1 in place of January 20.

**5. When two of a parcel's deposits turn nonrefundable on one day, the timeline gives only the last one's amount.**

- **Input.** Give Oak a deposit of $300,000 and then one of $5,000, both nonrefundable from February 10, 2027. Point at the diamond.
- **Right answer.** It gives $305,000, or both deposits. The figure at the top does say "$305k, 2 deposits", and **Coming up** lists both.
- **What it did.** There's one diamond to be seen, with no amount beside it, and its tip says "$5,000 is nonrefundable from Feb 10, 2027". No point on or around it gives the $300,000.

### For the owner to decide

These aren't counted as bugs, since README.md names the gap or the page gives some warning. Each was tried, and could hurt a user.

8. **Nothing in Coming up warns of a planned closing.** Make Oak's second deposit nonrefundable from August 10, 2027. On February 28 the page says "$100k more is still refundable" and "No deposit has a date ahead", and lists just a deadline "in 7 months". On March 1 nothing is refundable, and the money committed has gone from $156k to $2.12M. That deposit's diamond is still hollow, and still says August 10. Should the planned closing be listed?
9. **Put it back, after a month has ended, can buy the land.** On February 26, lengthen Purchase twice and leave the card open. On March 1, lengthen it once more, and press Put it back. All three moves go, so the closing is now in the past, and Lost goes from $266,000 to $2,116,000, unasked. Should a new month end a run of moves?
10. **Keep mine drops another tab's change to a different deposit or stage.** In one tab, change deposit 1's due date. In another, extend deposit 2 to February 20, and save. The first tab's Save says only "Contract deposits: This changed while you were editing", and doesn't show the extension. Keep mine and Save put deposit 2 back to January 20. A new Purchase cost undoes another tab's delay to Permits in the same way. Phases are merged field by field. Should these be?
11. **A browser that can't save says so only once.** With storage full, abandon Oak, dismiss "Your changes couldn't be saved", and then rename Alder. The rename looks saved and brings no new notice. A reload asks nothing, and loses it. Should a warning stay until a save works?
12. **Moving a parcel to another town after a count puts its lots in both.** Add Birch, with 30 lots counted in January and 2 sold a month. On September 10, count 42 lots in Alder, and then move Oak to Birch. Alder keeps 42, and Birch goes from 14 to 54, with no warning. This goes with item 2 below.
13. **The same delay gives different losses by button and by form.** Take phase 1, which hasn't begun, from 6 months to 18. Walking away on September 30, 2027 loses $3,316,000 if you used its + button, and $2,516,000 if you typed 18. Should work that hasn't begun be spread the same way by both?

### What was tried

All of it was on the built page in Chromium, with real key, mouse and touch events, and the device's date set for each case.

- **The parcel's form:** 980 random steps in 70 forms, adding, removing and retyping phases and deposits, with bad values and refused saves among them. Each then saved just what was typed.
- **The drawing:** 150 random boards, at four widths and each look-ahead. About 10,000 stages, waits and phases, and every diamond, were within 2 pixels of their dates. **Coming up** agreed with a separate model on its dates, its amounts and which had warnings.
- **Two tabs:** about 20 pairs of edits to one parcel or town. A parcel's form merged them or stopped to ask. A town's form merged different fields, and for the same field the later save won, with no question.
- **Drags:** let go outside the window, with an arrow key or the right button in the middle, and across the end of a month.
- **Keys and clicks:** Undo with a form open and with nothing focused, Escape many times, and double clicks on **Coming up**, where Abandon parcel appears under the pointer. None changed the board by mistake. On a phone or in a small window, the card can cover a stage's + or − after the first press, so four quick presses gave one month.
- **By month:** sorting, filtering and paging, a shorter look-ahead on the last page, and the CSV after sorting and filtering.
- **Other input:** money in six browser languages, 13 ways of writing a pace, invisible and control characters in names, files with a byte-order mark or in UTF-16, and storage that's blocked.

## January 8, 2027, at e837c2b

The review found two bugs. Both need an unusual step, and Undo takes back either.

The cases below start from Oak in Alder, which is `phased_board` in site/src/rules/examples.tests. Oak's purchase is planned for February 2027, and its phases have 40, 30 and 20 lots, ready in September 2027, April 2028 and November 2028.

### Bugs

**1. Saving the form of a parcel that another tab has deleted reopens an abandoned deal, or changes the money spent, without a word.**

- **Input.** On January 22, 2027, abandon Oak as of January 19, so that Lost is $136,000. Open its form. In a second tab, delete Oak. Back in the first, whose board already shows Oak gone, rename it and press Save.
- **Right answer.** The form says that Oak was deleted and saves nothing, or Oak comes back abandoned on January 19 with $136,000 lost. README.md says that a save which changes the Lost figure asks first, and nobody pressed Restore. Its warning about two tabs is only for a form that hasn't yet heard of the other's save.
- **What it did.** The form closed with no question or notice, and Oak came back as an open deal. Lost is $236,000, "Lost by walking away" is $0, and Alder's projection has 90 lots from land that was given up.
- **An open parcel goes wrong too.** On January 22, press Lengthen Permits four times, and open the form. Delete Oak in the second tab, and press Save in the first without typing. Money spent falls from $86,000 to $56,000, and Lost from $236,000 to $206,000. A delay should leave both as they were.

**2. A half-typed day that's shown as refused can be recorded as the first of the month.**

- **Input.** On January 22, 2027, open Oak's details in Chromium at 1400 × 900. Click the day in **Walked away on**, and type just `0`. The field reads 01/00/2027, the reason says "Give a whole date", and Lost is today's $236,000. Click the top third of **Abandon parcel**.
- **Right answer.** Nothing changes. README.md and the ticket both say that a half-typed date is refused.
- **What it did.** Oak was abandoned on January 1, 2027, a day that was never typed, with $136,000 lost and $100,000 refunded. A click lower on the button, or a tap on its middle, didn't abandon Oak, but still turned the field into January 1.

### For the owner to decide

README.md names each of these, so they aren't counted as bugs. Each was tried, and could hurt a user.

1. **Removing phases from an abandoned parcel takes finished lots from its town, unasked.** Abandon Oak on October 8, 2027, which keeps phase 1, and then remove phases 2 and 3 in its form. Alder falls from 35 lots to 0, and runs out in October 2027 and not May 2028. Should the last phase stay if it was finished?
2. **Correcting a phase after a count sells its lots twice, with no warning.** On September 10, 2027, count 42 lots in Alder, and then lengthen phase 1 to 8 months in Oak's form. Its 40 lots arrive again, and "Runs out" moves from March to November 2029. Should that save ask for a new count?
3. **A closing that misses its deadline is taken to have happened.** Give Oak a deadline of January 31, 2027. On February 28 it's flagged as late, with $256,000 at stake. On March 1 the flag is gone and $2,116,000 is committed, though nobody entered a closing or an extension. Should the warning stay?
4. **A deadline early in the closing month isn't flagged.** With a deadline of February 2, 2027, Oak's purchase stage runs to February 28, and on January 22 nothing calls it late.
5. **A board that's updated very late can't take the true day.** On September 2, 2027, January 19 is refused for Oak, and the earliest day allowed loses $3,316,000 in place of $136,000. A parcel whose last phase was planned to end meanwhile has no Abandon button at all. This is README.md's open question.
6. **A slip in a finished parcel's form reopens it, unasked.** On November 10, 2028, type 50 for phase 3's months. Alder falls from 20 lots to 0, and $4.62M is committed again.
7. **One arrow key replaces a saved board that can't be read.** The warning doesn't say that a change to the sample will do that, and it then goes. The page can't open the copy that the browser keeps.

### What was tried

All of it was on the built page in Chromium, with the device's date set for each case.

- **A separate model of the rules** agreed with the page on every loss, refund, total and month of supply. That was about 2,400 random steps on 121 boards, with up to 8 phases and the largest sums: drags, arrow keys, earlier days, restoring, typed lengths and passing time.
- **The day of walking away:** typed key by key, impossible and half-typed dates, and each side of midnight in two time zones.
- **Doing things twice:** double clicks and taps on Abandon parcel, Restore, Keep it, Put it back, Edit and Save at ten window sizes, and Enter twice in a form.
- **Two tabs:** editing and deleting a parcel or its town under an open form.
- **Files and storage:** saving, emptying and reopening a board, the same file twice, 15 damaged or invalid files, a saved board cut short, full storage, and the CSV.
- **Odd text:** 20 ways of writing money, and blank, long and formula-like names.
- **Size:** 300 parcels in 20 towns, with the longest stages and largest sums, opened in under 3 seconds. A move or abandoning took under half a second.
