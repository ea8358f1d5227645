// The limits on an upload, and the meter that enforces one.

// `depth` is the most names that a path may have, so a file at the top is at depth 1.
pub data Limits { depth: Size, entries: Size, bytes: Size }

// Counts what has been used of one limit. Nothing is ever given back.
pub type Allowance { pub readonly limit: Size, pub readonly used: Size = 0 }
  claim @used <= @limit

pub fn Allowance.new(limit: Size) -> Allowance { Allowance { limit } }

pub fn Allowance.left(self) -> Size { @limit - @used }

// Returns false, and spends nothing, if less than `amount` is left.
pub fn Allowance.try_spend(edit self, amount: Size) -> Bool {
  claim result == (old @used + amount <= @limit)
  claim @used == old @used + if result { amount } else { 0 }
  claim @limit == old @limit

  if amount > @left() { return false }
  @used += amount
  true
}

pub fn Allowance.spend(edit self, amount: Size) {
  proved require @used + amount <= @limit
  claim @used == old @used + amount and @limit == old @limit

  @used += amount
}

test "an allowance can be spent exactly, and no further" {
  var allowance = Allowance(5)
  expect allowance.try_spend(2) and not allowance.try_spend(4)
  expect allowance.try_spend(3) and allowance.left() == 0
  expect allowance.try_spend(0) and not allowance.try_spend(1)
}
