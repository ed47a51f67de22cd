# Reviews

## 2027-01-08, at 3a3632c: no bug found

### What I tried

All of it was on the built page, in Chromium.

- **About 3,900 random steps** on both customers: moves, both searches, removing, Undo, Redo, filters, paging, arranging and reloading. A separate day-by-day model agreed with both bills, the previews, the dry dates, the charges' outcomes and the statements' CSV. It also agreed with the order by month and by batch, on screen, in print styles and as CSV. It didn't check the lines' shares, or that a search picks the best move.
- **The batches,** with lines that change several times, come back to a pool, join late or leave early. On 20,000 small proposals, no listing in the ticket's sequence had fewer batches than the README's rule gives.
- **Kestrel's 77 rows as a PDF,** printed from the last page of the order. Every row and heading is there, and no heading is stranded at the foot of a sheet. Dark mode prints light.
- **Selecting and then filtering,** Ctrl+Z in the search and in the dialog, two tabs, Back, a save that's cut short, and one that names an unknown line.
- **A large proposal,** of 192 moves and 1,358 rows. Arranging, paging and Undo take under a second, and each search about 4 seconds.

### For the owner to decide

None of these breaks a rule, but each could mislead or hinder someone.

1. **Should "Enter the batches in order" show whenever a line has two rows?** At Moss & Park, move Ada Moss to Field from January and to Global from June, and arrange by batch. There are two forms and no note, since no pool and plan repeat. Yet if the second form is entered first, the last change wins, Ada stays in Field all year, and the bill is $1,692.00 and not the proposed $1,723.00. This goes with the README's open question: if the carrier goes by starting months, neither the note nor the extra batches are needed.
2. **Should a charge that has mostly moved to another pool be "Avoided"?** At Moss & Park, move Cleo Park to Global from June. Field's $90.00 for July and $120.00 for August are both "Avoided", though Global has new charges of $72.00 and $90.00 in those months. So $48.00 of the $210.00 is really gone. The new charges are listed beside them, and the README names this gap.
3. **Should a search for a plan find only that plan?** At Kestrel with no moves, "3 GB" in the lines' search gives "Select all 32", though 23 lines are on 3 GB. The others match by a 3 elsewhere, as in Ximena Delacroix's "6 GB plan · Jun 10 to Dec 31". "1 GB" finds 48 lines for the 10 trackers. Someone who selects them all and moves them takes lines that they didn't mean to.
4. **Should the charges fit a 320 px phone?** After both searches at Kestrel, the Outcome column is cut off until the table is scrolled sideways. It fits at 360 px.

## 2027-01-08, at a7fb3ba: no bug found

### What I tried

I looked where the review above didn't, again on the built page in Chromium.

- **Whether each search picks the best.** In 154 searches, on top of 77 random proposals for both customers, the page added exactly the moves that a separate model of the README's rules chose.
- **The lines' shares and the charts,** in 1,925 random views by department, band, month and grouping. I compared the five figures, the filters' amounts, the lanes' totals and daily shapes, the bars and their sentence, the ledger and the table's rows with exact proportions. They differed only by rounding. Every column of the lines' table sorts rightly, both ways.
- **The table's pool filter, with lines selected.** When a month, Undo or "As billed" takes a line out of the filtered pool, it leaves the selection and isn't moved. I also tried accents, quotes and markup in the search, and shrinking each table while on its last page.
- **Storage that's full, blocked or freed again,** an older and a newer save, a month out of range, and two tabs undoing on different customers.
- **Playing the year** while pausing, filtering and changing customer, removing moves by keyboard, and the filtered charts at 360 px and in print styles.

### For the owner to decide

None of these breaks a rule. The four questions above are still open too.

1. **Should "Use against plan" count roaming that's billed outside the pool?** At Kestrel with no moves, search for Zoe Marsh. March is red, and the chart's label says "Over its plan in 1 of 12 months". She drew 4,513 MB of her 12 GB that month, and never more than 5,931 MB in any. The other 8,422 MB was roaming, which Office bills apart, so no larger plan would help. Vera Quigley, Darius Ueda and Oskar Zielinski are marked in the same way.
2. **Should the page keep saying that it can't save?** With the browser's storage full, at Moss & Park, click "Find a cheaper grouping". A notice says that the changes couldn't be saved. Dismiss it and click "Find cheaper plans", and there's no second notice. A reload then loses both moves.
3. **Should a line be said to leave a pool before it joined?** At Moss & Park, move Eli Stone to Field from January. The row says "Apr 16 to Dec 31" and "Left Office in Jan", while the change order dates the same change to April.
4. **Should the printout have buttons?** With a move made and a filter on, the print styles still show "Start over", each move's × and "Clear filters", on a sheet that may go to the customer.
