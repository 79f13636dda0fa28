# Reviews

## January 8, 2027, at e837c2b

The review found two bugs. Both need an unusual step, and Undo takes back either.

The cases below start from Oak in Alder, which is `phased_board` in site/src/rules/examples.tests. Oak's purchase is planned for February 2027, and its phases have 40, 30 and 20 lots, ready in September 2027, April 2028 and November 2028.

### Bugs

**1. Saving the form of a parcel that another tab has deleted reopens an abandoned deal, or changes the money spent, without a word.**

- **Input.** On January 22, 2027, abandon Oak as of January 19, so that Lost is $136,000. Open its form. In a second tab, delete Oak. Back in the first, whose board already shows Oak gone, rename it and press Save.
- **Right answer.** The form says that Oak was deleted and saves nothing, or Oak comes back abandoned on January 19 with $136,000 lost. README.md says that a save which changes the Lost figure asks first, and nobody pressed Restore. Its warning about two tabs is only for a form that hasn't yet heard of the other's save.
- **What it did.** The form closed with no question or notice, and Oak came back as an open deal. Lost is $236,000, "Lost by walking away" is $0, and Alder's projection has 90 lots from land that was given up.
- **An open parcel goes wrong too.** On January 22, press Lengthen Permits four times, and open the form. Delete Oak in the second tab, and press Save in the first without typing. Money spent falls from $86,000 to $56,000, and Lost from $236,000 to $206,000. A delay should leave both as they were.

**2. A half-typed day that's shown as refused can be recorded as the first of the month.**

- **Input.** On January 22, 2027, open Oak's details in Chromium at 1400 × 900. Click the day in **Walked away on**, and type just `0`. The field reads 01/00/2027, the reason says "Give a whole date", and Lost is today's $236,000. Click the top third of **Abandon parcel**.
- **Right answer.** Nothing changes. README.md and the ticket both say that a half-typed date is refused.
- **What it did.** Oak was abandoned on January 1, 2027, a day that was never typed, with $136,000 lost and $100,000 refunded. A click lower on the button, or a tap on its middle, didn't abandon Oak, but still turned the field into January 1.

### For the owner to decide

README.md names each of these, so they aren't counted as bugs. Each was tried, and could hurt a user.

1. **Removing phases from an abandoned parcel takes finished lots from its town, unasked.** Abandon Oak on October 8, 2027, which keeps phase 1, and then remove phases 2 and 3 in its form. Alder falls from 35 lots to 0, and runs out in October 2027 and not May 2028. Should the last phase stay if it was finished?
2. **Correcting a phase after a count sells its lots twice, with no warning.** On September 10, 2027, count 42 lots in Alder, and then lengthen phase 1 to 8 months in Oak's form. Its 40 lots arrive again, and "Runs out" moves from March to November 2029. Should that save ask for a new count?
3. **A closing that misses its deadline is taken to have happened.** Give Oak a deadline of January 31, 2027. On February 28 it's flagged as late, with $256,000 at stake. On March 1 the flag is gone and $2,116,000 is committed, though nobody entered a closing or an extension. Should the warning stay?
4. **A deadline early in the closing month isn't flagged.** With a deadline of February 2, 2027, Oak's purchase stage runs to February 28, and on January 22 nothing calls it late.
5. **A board that's updated very late can't take the true day.** On September 2, 2027, January 19 is refused for Oak, and the earliest day allowed loses $3,316,000 in place of $136,000. A parcel whose last phase was planned to end meanwhile has no Abandon button at all. This is README.md's open question.
6. **A slip in a finished parcel's form reopens it, unasked.** On November 10, 2028, type 50 for phase 3's months. Alder falls from 20 lots to 0, and $4.62M is committed again.
7. **One arrow key replaces a saved board that can't be read.** The warning doesn't say that a change to the sample will do that, and it then goes. The page can't open the copy that the browser keeps.

### What was tried

All of it was on the built page in Chromium, with the device's date set for each case.

- **A separate model of the rules** agreed with the page on every loss, refund, total and month of supply. That was about 2,400 random steps on 121 boards, with up to 8 phases and the largest sums: drags, arrow keys, earlier days, restoring, typed lengths and passing time.
- **The day of walking away:** typed key by key, impossible and half-typed dates, and each side of midnight in two time zones.
- **Doing things twice:** double clicks and taps on Abandon parcel, Restore, Keep it, Put it back, Edit and Save at ten window sizes, and Enter twice in a form.
- **Two tabs:** editing and deleting a parcel or its town under an open form.
- **Files and storage:** saving, emptying and reopening a board, the same file twice, 15 damaged or invalid files, a saved board cut short, full storage, and the CSV.
- **Odd text:** 20 ways of writing money, and blank, long and formula-like names.
- **Size:** 300 parcels in 20 towns, with the longest stages and largest sums, opened in under 3 seconds. A move or abandoning took under half a second.
