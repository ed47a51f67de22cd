# Shared Data Pool Review

A dashboard for a carrier's account team. It replays a year of a customer's pooled phone data, shows when each pool ran dry and how much expired elsewhere, and works out which overage charges a different grouping of lines would have avoided. It prices other plans too, and writes the change order for the carrier. The customers and prices are invented.

It's a web page with no server, written in Stet. Stet's pages are experimental, and this one has been tried only in Chromium. These commands need Node 22.15 or later.

    stet run --watch    # serves the page, and prints its address
    stet test           # runs the tests
    stet prove          # proves the claims
    stet release        # writes the site to site/dist

## Using it

1. Click a **department**, a **usage band** or a **month** to reshape the charts, and again to let it go. **Play the year** steps through the months.
2. Select lines in the table, which you can search by name, department, pool or plan, as in "sales 12 GB". Choose the month in which they move. Each pool's button and each plan's says what moving them there would save. Or click **Find a cheaper grouping** or **Find cheaper plans**.
3. Compare **the two bills**, and see which charges were avoided, reduced, shifted or added. The top bar switches the charts between the groupings, and has Undo and Redo.
4. Print or download **the change order**, which lists what to enter at the carrier, line by line. Set **Arrange by** to **Batch** to gather the rows that go on one form.

The moves are saved in the browser. The ledger at the bottom has the exact megabytes, and a CSV of every monthly statement. The second customer, Moss & Park, has five lines with round numbers that you can check by hand.

### Limits

- At a width of 320 px, the table of charges scrolls sideways, and its Outcome column can be cut off until it's scrolled. It fits at 360 px.
- The printout shows a few buttons: "Start over", each move's × and, with a filter on, "Clear filters".

## The rules, and what's proved

The rules are in site/src/rules, which has no vars or views. There, accounts.stet says what each month's figures and each year's cost should be, and the code is proved to give them. Each rule below is proved for any lines and any moves, whether to a pool or to a plan, within the limits under [Where the proofs stop](#where-the-proofs-stop).

- **Data granted equals allowance used, expired and still available,** in whole megabytes, for each pool, both within a month and for the year so far. A partial month brings its share of the allowance and fees, by days in service.
- **The oldest allowance is spent first.** A month's grant is touched only once every older one is empty. None expires early, and none outlives its pool's rollover.
- **A move recalculates every later month, and no earlier one.** Each pool has one statement for each month. That starts from what the month before left, with the usage of the lines that are then in the pool, and the allowances and fees of the plans that they're then on.
- **A line has the last pool and the last plan that it was moved to,** or else those that it was billed on. It's never on the 1 GB plan unless it was billed on it. No move changes the lines' total usage, and no move between pools changes their total allowance or plan fees.
- **A pool is charged overage exactly when its lines need more than it has,** and never in a month when it has data left or lets some expire. Only a month with overage has a dry date, which is the first day that the pool couldn't cover. Roaming is drawn from the pool or billed outside it, and never both.
- **A bill is the sum of its statements,** item by item. The list of overage charges has each one once, and adds up to each bill's overage.
- **No charge is called avoided or reduced unless the customer would pay less overage in that month,** across all pools. A charge that's lower or gone is shifted if its month's overage is the same or higher. Otherwise it's avoided if none of it is left in its pool, and reduced if some is. This compares months' totals and doesn't follow lines, so a charge can be "Avoided" even when most of it has moved to another pool.
- **A button's preview is what its move then saves,** and there's none only if the move would change no line's pool or plan, or would put a line that isn't a tracker on 1 GB.
- **Find a cheaper grouping changes only pools.** Each of its moves saves more than $25 a line, and taking the suggestion lowers the bill.
- **Find cheaper plans lowers the bill whenever it changes anything, and raises no month's overage charges,** summed across pools. Both are measured against the proposal so far, and not the year as billed. It saves more than $25 in all, and adds at most one change for each plan, from January, smallest first. Which plan each line gets is only tested.
- **The change order has one row for each month of service in which a line's pool or plan changes,** and no others. Each has the right old and new pool and plan, and they go by month and then name.
- **A line's row and the change order agree on which pools it left, and when.** The row has just the line's changes of pool that the order has, earliest first. Putting them into words is only tested.
- **By batch, the order has exactly the rows that it has by month, each once.** No batch is empty, and every row has its batch's new pool and plan. Rows go by month and then name, and batches by first month, pool and plan.
- **Entering the order from the top, on the lines as billed, gives the proposed bill,** item by item, by month or by batch. Each line's rows always come earliest first. Forms that are entered in another sequence can give a different bill, since the last change entered wins.
- **The batches have a note about their sequence exactly when some line has more than one row.** Without it, any sequence gives the proposed bill. Drawing the note is only tested.
- **A pool and plan get another batch only to keep a line's rows earliest first.** It isn't proved that the forms are the fewest possible.
- **The lines' shares add up to their pool's statement.** In each month, a line's share of overage or expired data is within a megabyte of its exact proportion. Its charge goes by those whole megabytes, to within a cent. No line is given more overage than it went over by, or more expired data than it put in.
- **A filter only divides the totals.** Each line's share is counted either with the chosen lines or "elsewhere", as the filter says. In all five figures, the two add up to the statements of the months shown. The table has the chosen lines, each with its own shares, and its pool and plan at the end of the period. Sorting that table, and narrowing it by pool or by words, aren't proved.
- **"Use against plan" has, for each month, what a line put into its pool and what it asked of it.** Roaming counts only if the pool that it was then in covers it. The bars, their red and the label are only tested.
- **A search for a plan keeps just the rows that are on it.** Reading the plan out of what's typed, and matching the other words, are only tested.

### Filtering only changes what is shown

The compiler checks these, by the `never uses` claims.

- The filter and **Play the year** have no part in working out the headline, the top bar's totals, the two bills, the charges, the statements' CSV, the change order's rows, a preview or a suggestion, or in adding a move. Apart from the top bar, that code can't see which grouping is charted either.
- Only the controls that move, suggest, remove, start over, undo and redo can save a change to the moves. So a filter can't, even one that's added later.
- Only the customer's select calls the function that opens a customer.

It's only tested that the bills, the order and its download then show those answers unfiltered, and that a move starts in the month that's chosen beside its buttons. A filter does decide which lines can be selected, and another tab can change the moves.

### Where the proofs stop

- They cover calls that return. A number too large for 64 bits would panic instead.
- They take the tariff's prices as given.
- Moves, the table and the change order rely on no two lines sharing an id, which is only tested.
- No claim says what a view draws. That each view passes a rule the right grouping, and shows or acts on its answer, is only tested.

**Checked at run time:** that each line has usage for every day of every month, and none outside its days in service; that each line in the table has a share; and saved moves, as they're read.

**Only tested:** that each search finds a saving where one is on offer, and picks the best; saving, its notices and opening older saves; undo, double clicks and playing; the names of dates, the rounding of figures for display and both CSVs; and everything that's drawn, which includes the batches' headings and numbers, the words of their note, and that the screen, the printout and the download list the rows in one sequence.

The replay, the bills, the charges' outcomes, the dry dates and the search for plans are also compared with a separate day-by-day model, on generated lines and moves. The batches are compared with a model that has one for each pool and plan, and match it whenever that keeps each line's rows by month. Page tests read the figures and shapes back against answers worked out by hand. They check which parts are printed, and that all of the order is, but not where the pages break.

## What the owner has settled

- Both searches try January only. So each can miss a saving from a later month, and says so when it finds nothing.
- A move keeps every line that was selected, even one that's already in its pool or on its plan, so it still takes them all if an earlier move is removed.
- All allowance arrives on the 1st, even that of a line that joins later in the month.
- Rollover stays in the pool that it was granted to, after a move.
- A pool's overage falls on the lines that drew more than they put in that month.
- Any line may join any pool.
- "Avoided" goes by the month's total overage, and doesn't follow lines.
- A plan change is a move too. From its month a line brings the new plan's allowance and fee, and data that was granted earlier keeps its amount and expiry. Plan and pool are independent, and for each the last move that applies wins.
- The 1 GB plan is only for lines that were billed on it.
- **Find a cheaper grouping** changes only pools, priced with the proposed plans.
- **Find cheaper plans** takes each line once, least use first and ties by name, and tries each plan from January on top of its choices so far. A plan has to save more than $25 and raise no month's overage charges. The largest saving wins, and a tie goes to the larger plan. It adds one move for each plan, smallest first, as one step of Undo.
- The change order has a row for each month in which a line is in service, and its pool or plan differs from its previous month in service, or at first from how it was billed. Rows go by month and then name. No filter affects it, and it's printed and downloaded whole.
- The order can be arranged by batch instead. A batch is a run of rows with the same new pool and plan, gathered whatever their months, and they go by month and then name. Batches are numbered from 1, by first month, then pool (Office, Field, Global, Devices), then plan, smallest first.
- A pool and plan may have more than one batch, since the last change entered wins. A row joins the first batch of its pool and plan that's below all of its line's earlier rows, and otherwise starts a new one.
- Each batch has a heading, which isn't a row. It's repeated on a screen's page that starts partway through the batch, and printed once. The printout and the download follow the arrangement, and by batch the CSV starts with a `Batch` column.
- By batch, on screen and on paper, a note says to enter the batches in order, and why, exactly when some line has more than one row. Where a pool and plan repeat, it explains that too.
- Changing the arrangement goes back to the first page, and isn't a move or a step of Undo. It stays as moves are made or undone, and returns to "Month" on a reload or a change of customer.
- In the lines' search, a whole number followed by "GB", in any case and with or without a space, names a plan. It finds only the lines whose row shows them on that plan, and not those that were merely billed on it. A number that's no plan's finds nothing, and any other words narrow the result.
- Every change to the moves that can't be saved, Undo and Redo included, is still made, and brings back the notice that says so. There's never more than one. It goes when a save works, and isn't printed.
- A row's note, such as "Left Office in Apr", lists exactly the line's changes of pool that the change order has, with the order's months. With none, there's no note. The pool above it is the one that the moves give at the end of the period, even if the line is out of service by then.
- In "Use against plan", a month's bar, its red and the label count only what the line asked of its pool, in the grouping that's shown. The Used column, the five figures and the bands count all use.

## What I decided where the brief is silent

- A gigabyte is 1,000 MB. Overage and roaming are charged by the megabyte, to the nearest cent for each pool and month. **How pools work**, on the page, has the prices.
- A partial month brings its share of the allowance and fees, by days, rounded down.
- Every pool starts January with no rollover from the year before.
- A pool that's exactly empty isn't dry until someone needs more.
- A move runs from the 1st of a month to the end of the year, and the one made last wins.
- A suggested move names only the lines that it changes.
- If a save has been edited to put a line that isn't a tracker on 1 GB, that move skips the line.
- The order shows ten rows a page and can't be sorted by a column. With nothing to order, it has no download. Changing its arrangement keeps the number of rows to a page.
- A double click or double tap on a move's × removes that move alone. The browser says what counts as one, and a third click in the same run is ignored too. Every press of a key counts.
- Each customer has its own Undo, in each tab. It ends at a reload, or when another tab changes that customer's moves.
- A tab that has missed another's change to the same customer's moves makes no change of its own over it. It says so, and shows the latest.
- If the page opens on saved moves that it can't read, both customers are shown as billed, and a notice in the top bar says so. It stays until it's dismissed or a move is made, in any tab, and isn't printed. The next move puts the old text aside in the browser as `proposals.unread`, so until then a reload brings the notice back. Fields and customers that the page doesn't know are ignored, with no notice.
- A line's share of overage goes by how much more it drew than it put in. Expired data is shared among the lines that put it in.
- A line's band goes by its average use over its days in service, so no month or move changes it.
- While the year is charted as billed, the table has no moves in it, so no row says that it left a pool.
- The bills always cover the whole account and year. The ledger follows only the month.
- A line that a filter or the search hides leaves the selection, and a new search clears it, so a hidden line is never moved.
- A search that names two different plans finds nothing. Punctuation just after "GB" is ignored.
- The search for a grouping tries whole departments and their bands. It makes up to five moves, each of which has to save more than $25 a line. It's greedy, so it may miss the best grouping.

## The code

Saved moves name lines by id, and Kestrel's ids go by position. So a change to its teams would point saved moves at other people. Moves that were saved before plans could be changed are upgraded as they're read, but a page from before then can't read what this one saves.

In site/src, customers/ invents the lines, review.stet, proposal.stet and filtering.stet hold the state, and views/ draws it. rules/proofs/ has the longer proofs' steps, which a reader can skip.

The page uses Stet's look, data_table, undo, dialog, toasts, tooltips, shortcuts and icons. Stet has no part for charts, so those are SVG and CSS. The bills are description lists and not data tables, since an invoice's rows shouldn't be sorted. The batches aren't data_table's groups, since those can't be in pages. I left tabs, because the switch between groupings changes many sections and not one panel, and menus, because the two selects have only plain text. The notice of an unreadable save isn't a toast, since it has to be near the top and go when a move is made.
