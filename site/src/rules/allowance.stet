// One pool's allowance: what it was granted, and where every megabyte of that has gone.
import ./tariff { Megabytes }

// `lots` has what's left of each month's grant, oldest first. The other fields are running totals.
pub type Balance {
  pub readonly lots: List<Megabytes> = [],
  pub readonly granted: Megabytes = 0,
  pub readonly used: Megabytes = 0,
  pub readonly expired: Megabytes = 0,
}
  claim @granted == @used + @expired + @lots.sum()

pub fn Balance.new() -> Balance { Balance {} }

pub fn Balance.available(self) -> Megabytes {
  claim @granted == @used + @expired + result

  @lots.sum()
}

// Each lot is part of its own month's grant, and a grant is whole while any older data is left.
pub spec fn Balance.is_left_from(self, grants: [Int]) -> Bool {
  @lots.size == grants.size
    and (every i in 0..grants.size { @lots[i] <= grants[i] })
    and every newer in 0..grants.size {
      every older in 0..newer { @lots[older] == 0 or @lots[newer] == grants[newer] }
    }
}

// Opens a month by adding its grant as the newest lot.
pub fn Balance.grant(edit self, amount: Megabytes) {
  claim @lots == old @lots + [amount]
  claim @granted == old @granted + amount and @used == old @used and @expired == old @expired

  @lots.push(amount)
  @granted += amount
}

// Covers as much of the demand as there's allowance for, and returns the rest, which is overage.
pub fn Balance.spend(edit self, demand: Megabytes) -> Megabytes {
  claim result == max(0, demand - old @lots.sum())
  claim @used == old @used + demand - result
  claim @granted == old @granted and @expired == old @expired
  claim @lots.size == old @lots.size
  claim every i in 0..@lots.size { @lots[i] <= old @lots[i] }

  // The oldest allowance is spent first: a lot is touched only once all the older ones are empty.
  claim every newer in 0..@lots.size {
    every older in 0..newer { @lots[newer] == old @lots[newer] or @lots[older] == 0 }
  }

  var uncovered = demand
  for i in 0..@lots.size {
    invariant uncovered == 0 or every older in 0..i { @lots[older] == 0 }

    taken = min(@lots[i], uncovered)
    @lots[i] -= taken
    uncovered -= taken
  }

  @used += demand - uncovered
  uncovered
}

// Closes a month. Only the newest `rollover` lots are kept, and it returns what the others held.
pub fn Balance.expire(edit self, rollover: Size) -> Megabytes {
  claim @lots.size == old @lots.size
  claim every i in 0..@lots.size {
    @lots[i] == if i < @lots.size - rollover { 0 } else { old @lots[i] }
  }

  claim @expired == old @expired + result and @granted == old @granted and @used == old @used

  var lost: Megabytes = 0
  for i in 0..max(0, @lots.size - rollover) {
    lost += @lots[i]
    @lots[i] = 0
  }

  @expired += lost
  lost
}
