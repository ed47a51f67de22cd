// The steps by which the lines' shares add up to their statements.
part of shares

// A pool can't go further over than its lines went over their own allowances.
proof fn excess_covers_the_overage(statement: Statement, account: Account, excess: [Int]) {
  spec month = statement.month
  spec members = account.members(month)

  require statement.agrees_with(account) and excess.size == members.size
  require every i, line in members {
    excess[i] >= drawn_by(line, account.pool, month) - granted_by(line, month, account.moves)
  }

  claim statement.overage <= max(0, excess.sum())

  prove excess.sum()
    >= members
      .map(line => drawn_by(line, account.pool, month) - granted_by(line, month, account.moves))
      .sum()
  prove members.sum(
    line => drawn_by(line, account.pool, month) - granted_by(line, month, account.moves)
  ) == account.demand(month) - account.granted(month)
}

proof fn all_use_is_on_the_statement(statement: Statement, account: Account) {
  spec month = statement.month

  require statement.load.agrees_with(account, month)

  claim account.members(month).sum(line => line.home(month) + line.roaming(month))
    == statement.load.demand + statement.load.roaming
}

spec fn are_shared_up_to(shares: [Share], year: Year, done: Int) -> Bool {
  require 0 <= done <= year.statements.size

  (every it in shares { Int(it.pool) * month_count + it.month < done }) and every at in 0..done {
    add_up_to(shares_in(shares, year.statements[at]), year.statements[at])
  }
}

proof fn one_more_is_shared(shares: [Share], more: [Share], year: Year, done: Int) {
  require 0 <= done < year.statements.size and are_shared_up_to(shares, year, done)

  spec next = year.statements[done]

  require every it in more { it.pool == next.pool and it.month == next.month }
  require add_up_to(more, next)

  claim are_shared_up_to(shares + more, year, done + 1)

  prove shares_in(shares, next).is_empty()
  prove identical(shares_in(shares + more, next), more)
  prove every at in 0..done {
    identical(shares_in(shares + more, year.statements[at]), shares_in(shares, year.statements[at]))
  } by {
    prove shares_in(more, year.statements[at]).is_empty()
  }
}
