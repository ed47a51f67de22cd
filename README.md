# Shared Data Pool Review

This page helps a carrier's account team prepare a customer's annual review. It replays a year of pooled phone data, and shows when each pool ran dry and how much expired elsewhere. You can move lines to other pools or plans, compare the two bills, and get the change order to enter at the carrier. The customers and prices are invented.

## Starting it

The page is written in Stet and has no server. These commands need Node 22.15 or later.

    stet run --watch    # serves the page, and prints its address
    stet test           # runs the tests
    stet prove          # proves the claims
    stet release        # writes the site to site/dist

## Carrying out a review

The page opens on Kestrel Wind Services, which has 124 lines. This example uses the other customer, whose five lines you can check by hand.

1. Choose **Moss & Park** in the top bar. Its bill is $1,890.00, of which $228.00 is overage.
2. Click **Field service**. The charts show that its pool ran dry on July 23 and August 22, while data expired in other pools. Click it again to let it go. Usage bands and months filter in the same way, and **Play the year** steps through the months.
3. Click **Find a cheaper grouping**. Cleo Park moves to the Office pool, and the proposed bill is $1,668.00.
4. Click **Find cheaper plans**. Ada Moss and Ben Okoro go on the 3 GB plan, and it falls to $1,452.00.
5. Below the two bills, **The change order** has three rows. Set **Arrange by** to **Batch**, and they're gathered for two of the carrier's forms: "Office, 3 GB" and "Office, 12 GB". Print the page, or click **Download the change order**.

To make a move of your own, select lines in the table, choose a starting month, and click a pool or a plan. The top bar has Undo and Redo, and switches the charts between the year as billed and as proposed. **How pools work** has the prices. The ledger at the bottom has the exact megabytes, and a CSV of every monthly statement.

## The rules

A rule that's called proved holds for any lines and any moves, within [the limits of the proofs](#how-its-checked). The others have only tests behind them.

### Pools and allowances

These rules are proved.

- Data granted equals allowance used, expired and still available, in whole megabytes, for each pool's month and its year so far.
- Each pool has one statement a month. It starts from what the month before left, or from nothing in January, and covers the lines that are then in the pool, on the plans that they then have.
- All allowance arrives on the 1st, even that of a line that joins later in the month. A partial month brings its share of the allowance and fees, by days in service, rounded down.
- The oldest allowance is spent first. None expires early, and none outlives its pool's rollover.
- A pool is charged overage exactly when its lines need more than it has, and never in a month when it has data left or lets some expire.
- Only a month with overage has a dry date, which is the first day that the pool couldn't cover. So a pool that's exactly empty isn't dry yet.
- Roaming is drawn from the pool or billed outside it, and never both.

### Moves

These rules are proved.

- A move puts lines in a pool or on a plan, from the 1st of a month to the end of the year. Pool and plan are independent. For each, the last move that applies wins, and with none a line stays as it was billed.
- Any line may join any pool. The 1 GB plan is only for trackers, which are the lines that were billed on it. If an edited save puts another line on it, that move skips the line.
- A move recalculates its own month and every later one, and no earlier one. Data that was already granted stays in its pool, with the same amount and expiry.
- No move changes the lines' total usage, and no move between pools changes their total allowance or plan fees.
- A button's preview is what its move then saves. There's none only if the move would change nothing, or would put a line that isn't a tracker on 1 GB.

These are only tested.

- A move starts in the month that's chosen beside its buttons. It keeps every selected line, even one that's already there, so it still takes them all if an earlier move is removed.
- A double click or double tap on a move's × removes that move alone. The browser says what counts as one, and a third click in the same run is ignored too. Every press of a key counts.

### Bills

These rules are proved.

- A gigabyte is 1,000 MB. Overage and roaming are charged by the megabyte, to the nearest cent for each pool and month.
- A bill is the sum of the whole account's statements for the year, item by item. The list of overage charges has each one once, and adds up to each bill's overage.
- A charge that's lower or gone is "Shifted" if its month's overage across all pools is the same or higher. Otherwise it's "Avoided" if none of it is left in its pool, and "Reduced" if some is. This doesn't follow lines, so a charge can be "Avoided" when most of it has moved to another pool.

### Finding savings

Both searches are greedy and try only moves from January, so they may miss the best answer. Their savings are measured against the proposal so far, and not the year as billed. It's only tested that each adds its moves as one step of Undo, and that when it finds nothing, it says that a later month may still save.

**Find a cheaper grouping** is proved to change only pools, in at most five moves that each save more than $25 a line, and so to lower the bill. How it chooses is only tested. It tries whole departments and their bands, takes the best move each time, and names only the lines that the move changes.

**Find cheaper plans** is proved to save more than $25 in all if it changes anything, and to raise no month's overage charges, summed across pools. It's also proved to add at most one move for each plan, smallest first. How it chooses is only tested. It takes each line once, least use first and ties by name, and tries each plan on top of its choices so far. A line's plan has to save more than $25 by itself, and raise no month's overage. The largest saving wins, and a tie goes to the larger plan.

### The change order

These rules are proved.

- A line has one row for each month of service in which its pool or plan differs from its previous month of service, or at first from how it was billed. Each row has the old and new pool and plan. Rows go by month and then name.
- By batch, the order has the same rows, each once. A batch has one or more rows with the same new pool and plan, from any months, by month and then name. Batches go by first month, then pool (Office, Field, Global, Devices), then plan, smallest first.
- Each line's rows always come earliest first, since the last change entered wins. A pool and plan get another batch only to keep that so, though it isn't proved that the batches are the fewest possible.
- Entering the order from the top, on the lines as billed, gives the proposed bill, item by item, in either arrangement.
- By batch, a note says to enter the batches in order exactly when some line has more than one row. Without the note, any sequence gives the proposed bill.

These are only tested.

- A row joins the first batch of its pool and plan that's below all of its line's earlier rows, and otherwise starts a new one.
- The note shows on screen and on paper. It says why the sequence matters, and explains any pool and plan that repeat.
- Batches are numbered from 1. Each has a heading, which doesn't count as a row. It's repeated on a screen's page that starts partway through the batch, and printed once.
- The screen shows ten rows a page at first, and can't sort them by a column. The printout and the download have the whole order, in the screen's sequence, and by batch the CSV starts with a `Batch` column. With nothing to order, there's no download.
- Changing the arrangement goes back to the first page, keeps the number of rows to a page, and isn't a step of Undo. The choice stays as moves are made or undone, and returns to "Month" on a reload or a change of customer.

### Filters and each line's share

These rules are proved.

- The lines' shares add up to their pool's statement. Overage is shared among the lines that drew more than they put in that month, by how much more. Expired data is shared among the lines that put it in.
- Each share is within a megabyte of its exact proportion, and its charge goes by those megabytes, to within a cent. No line gets more overage than it went over by, or more expired data than it put in.
- A line's band goes by its average use over its days in service, so no month or move changes it.
- A filter only divides the totals. In all five figures, the chosen lines and "elsewhere" add up to the statements of the months shown.

The compiler checks these, by the `never uses` claims.

- The filter and **Play the year** have no part in working out the headline, the top bar's totals, the bills, the charges, the statements' CSV, the order's rows, a preview or a suggestion, or in adding a move. Apart from the top bar, that code can't see which year is charted either.
- In a tab, only the controls that move, suggest, remove, start over, undo and redo can change the moves, and only the customer's select can open a customer.

It's only tested that the page then shows those answers unfiltered, and that the only filter that the ledger follows is the month.

### The table of lines

These rules are proved.

- The table has the chosen lines, each with its own shares. A row shows the pool and plan that the moves give at the end of the period, even if the line is out of service by then.
- A row's note, such as "Left Office in Apr", has just the line's changes of pool that the change order has, with the order's months, earliest first.
- "Use against plan" has what a line put into its pool each month, and what it asked of it. Roaming counts there only if the line's pool then covered it. The Used column, the five figures and the bands count all use.
- A search for a plan keeps just the rows that show that plan, whatever they were billed on.

These are only tested.

- The table can be sorted, filtered by pool, and searched by name, department, pool or plan, as in "sales 12 GB".
- A whole number followed by "GB" names a plan, in any case, with or without a space, and ignoring punctuation just after it. Other words narrow the result. A number that's no plan's finds nothing, and so do two different plans.
- A line that a filter or the search hides leaves the selection, and a new search clears it, so a hidden line is never moved.
- The table follows the year that's charted, so as billed it has no moves in it. A row with no change of pool has no note.

### Undo and saving

These rules are only tested.

- Each customer's moves are saved in the browser. Fields and customers that the page doesn't know are ignored, with no notice.
- Each customer has its own Undo, in each tab. It ends at a reload, or when another tab changes that customer's moves.
- A tab that has missed another's change to the same customer's moves makes no change of its own over it. It says so, and shows the latest.
- A change that can't be saved, Undo and Redo included, is still made, and brings back the notice that says so. There's never more than one. It goes when a save works, and isn't printed.
- If the page opens on a save that it can't read, both customers are shown as billed, and a notice in the top bar says so. That stays until it's dismissed or a move is made in any tab, and isn't printed. The next move puts the old text aside as `proposals.unread`, and until then a reload brings the notice back.

## Limits

- Stet's pages are experimental, and this one has been tried only in Chromium.
- At a width of 320 px, the table of charges scrolls sideways, which can hide its Outcome column. It fits at 360 px.
- The printout shows a few buttons: "Start over", each move's × and, with a filter on, "Clear filters".
- Saves in the first format, which has no plan changes, still open. A page that knows only that format can't read what this one saves.
- Saved moves name lines by id, and Kestrel's ids go by position. So a change to its teams would point saved moves at other people.

## How it's checked

The proofs compare the code with site/src/rules/accounts.stet, which says what each month's figures should be. They have four limits.

- They cover calls that return. A number too large for 64 bits would panic instead.
- They take the tariff's prices as given.
- Those about moves, the table and the change order rely on no two lines sharing an id, which is only tested.
- They say nothing of what's drawn. That each view passes a rule the right year, and shows or acts on its answer, is only tested. So are the wording, the rounding for display, playing the year and both CSVs.

As it runs, the page checks each saved move that it reads, that each line has usage for every day and none outside its service, and that each line in the table has a share.

The tests compare the replay, the bills, the charges' outcomes, the dry dates and the search for plans with a separate day-by-day model, on generated lines and moves. The batches have a model of their own. Page tests read figures and shapes back against answers worked out by hand. They check what's printed, but not where the pages break.

## The code

Everything is in site/src, with each file's tests beside it.

| Where | What it holds |
|-|-|
| rules/ | The rules and their claims. A reader can skip the steps in rules/proofs/. |
| customers/ | The invented lines. worked_example.tests draws moves for other tests. |
| review.stet, filtering.stet, proposal.stet | The open customer, the filter and the moves. |
| saved_moves.stet, save_notices.stet, undo_history.stet | Storage, its notices and Undo. |
| The other .stet files | The page's frame, and the rows, shapes, words and CSVs that it shows. |
| views/ | The page's sections. |
| helpers.tests | The steps that page tests share. |

The page uses Stet's look, data_table, undo, dialog, toasts, tooltips, shortcuts and icons. The charts are SVG and CSS, since Stet has no part for them. The bills aren't data tables, since an invoice shouldn't be sorted, and the batches aren't data_table's groups, since those can't be in pages. Tabs don't suit the charts' switch, which changes many sections, and the selects have only plain text, so they need no menus. The notice of an unreadable save isn't a toast, since it has to be near the top and go when a move is made.
