# Shared Data Pool Review

A dashboard for a carrier's account team. It replays a year of a customer's pooled phone data, shows when each pool ran dry and how much expired elsewhere, and works out which overage charges a different grouping of lines would have avoided. The customers and prices are invented.

It's a web page with no server, written in Stet. Stet's pages are experimental, and this one has been tried only in Chromium. These commands need Node 22.15 or later.

    stet run --watch    # serves the page, and prints its address
    stet test           # runs the tests
    stet prove          # proves the claims
    stet release        # writes the site to site/dist

## Using it

1. Click a **department**, a **usage band** or a **month** to reshape the charts, and again to let it go. **Play the year** steps through the months.
2. Select lines in the table, and choose the month in which they move. Each pool's button says what moving them there would save. Or click **Find a cheaper grouping**.
3. Compare **the two bills**, and see which charges were avoided, reduced or added. The top bar switches the charts between the groupings, and has Undo and Redo.

The moves are saved in the browser. The ledger at the bottom has the exact megabytes, and a CSV of every monthly statement. The second customer, Moss & Park, has five lines with round numbers that you can check by hand.

## The rules, and what's proved

The rules are in site/src/rules, which has no vars or views. These are proved for any lines and any moves, wherever the code returns. A number too large for 64 bits would panic instead.

- **Data granted equals allowance used, expired and still available,** in whole megabytes, for each pool, both within a month and for the year so far.
- **The oldest allowance is spent first.** A month's grant is touched only once every older one is empty, and none outlives its pool's rollover.
- **A move recalculates every later month, and no earlier one.** Each month starts from what the one before it left, with the allowances and usage of the lines that are then in the pool. Each line is in exactly one pool.
- **A pool is charged overage exactly when its lines need more than it has,** and never in a month when it has data left or lets some expire. Roaming is drawn from the pool or billed outside it, and never both.
- **Choosing a department or a band only divides the totals.** The overage, its charges and the expired data of the chosen lines and of the rest add up to those of all the lines' shares. Working out those shares is only tested, apart from the division, which is proved to lose nothing.

**Filtering only changes what is shown** because the replay and the bills are never given a filter. That the page keeps it so is only tested.

These are only tested too: the calendar and the days of a partial month, which lines and months a filter picks, adding up and comparing the bills, the daily totals behind a dry date, usage bands, the search for savings, saving and undo, and everything that's drawn. The replay is compared with a separate day-by-day model under generated moves, and page tests read the figures and shapes back against answers worked out by hand. The print styles aren't tested.

## What I decided where the brief is silent

- A gigabyte is 1,000 MB. Overage and roaming are charged by the megabyte, to the nearest cent for each pool and month. **How pools work**, on the page, has the prices.
- A partial month brings its share of the allowance and fees, by days, rounded down. All allowance arrives on the 1st, even that of a line that joins later in the month.
- A pool that's exactly empty isn't dry until someone needs more.
- A move runs from the 1st of a month to the end of the year, and the one made last wins. Rollover stays in the pool that it was granted to. Any line may join any pool.
- A pool's overage is shared among the lines that drew more than they put in that month, by how much more. Expired data is shared among the lines that put it in.
- A line's band goes by its average use over its days in service, so no month or move changes it.
- The bills always cover the whole account and year. The ledger follows only the month.
- A line that a filter hides leaves the selection, and a search clears it, so a filtered-out line is never moved.
- The search tries whole departments and their bands, from January. It makes up to five moves, each of which has to save more than $25 a line. It's greedy, so it may miss the best grouping.

## The code

In site/src, customers/ invents the lines, review.stet and proposal.stet hold the state, and views/ draws it.

The page uses Stet's look, data_table, undo, dialog, toasts, tooltips, shortcuts and icons. Stet has no part for charts, so those are SVG and CSS. The bills are description lists and not data tables, since an invoice's rows shouldn't be sorted. I left tabs, because the switch between groupings changes many sections and not one panel, and menus, because the two selects have only plain text.
