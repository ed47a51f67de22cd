import json { Json }
import random { Rng }
import test_tabs { BrowserTab, css, open_tab, wait }
import ./rules/calendar { month_count }
import ./rules/grouping { Move, Target }
import ./rules/tariff { Plan, Pool }

// Opens the five lines of customers/worked_example.stet, whose figures can be worked out by hand.
pub fn open_example() -> BrowserTab {
  tab = open_tab("/")
  tab.type("Customer", "Moss & Park (a worked example)")
  tab
}

// The search box waits for a pause in the typing.
pub fn search_lines(tab: BrowserTab, text: Str) {
  tab.type("Search lines", text)
  wait(1s)
}

pub fn destination(pool: Str) -> Text { css(".destination:has(.pool-{pool})") }

pub fn move_line(tab: BrowserTab, name: Str, pool: Str, month: Str) {
  tab.click("Select {name}")
  tab.type("Starting month", "{month} 1")
  tab.click(destination(pool))
}

pub fn plan_button(allowance: Str) -> Text { css(".destination", showing: "To {allowance}") }

pub fn change_plan(tab: BrowserTab, name: Str, allowance: Str, month: Str) {
  tab.click("Select {name}")
  tab.type("Starting month", "{month} 1")
  tab.click(plan_button(allowance))
}

pub fn proposed_total(tab: BrowserTab) -> Text { tab.texts(css(".proposed .sum .amount")).join("") }

// Moves for the five lines, each of which takes one or two of them to any pool or plan.
pub fn random_moves(count: Int, edit rng: Rng) -> List<Move> {
  targets = Pool.all.map(it => Target.pool(it)) + Plan.all.map(it => Target.plan(it))
  List.filled_by(count, _ => Move {
    line_ids: [1 + rng.below(5), 1 + rng.below(5)],
    to: targets[rng.below(targets.size)],
    from: rng.below(month_count),
  })
}

data Proposals { moves_by_customer: Map<Text, List<Move>> }
Proposals is Json { is_saved = true }

// Gives the five lines a whole proposal at once, as another tab would.
pub fn propose(tab: BrowserTab, moves: [Move]) {
  moves_by_customer = Map.of(["worked_example"], name => ("{name}", copy moves))
  tab.store(:local, "proposals", json.encode(Proposals { moves_by_customer }))
}
