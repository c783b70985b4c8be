// The work limit. Work is counted in steps and not in seconds, so a run gives the same answer on
// every machine. Code pays for work before it does it, so the limit bounds memory too.

// A step is about one multiplication of small numbers. The top of the range takes months, and is
// there so that a degree that was paid for fits in a Size.
pub type Limit = Int where 0 <= it <= 1_000_000_000_000_000

pub const default_limit: Limit = 1_000_000_000

pub data OutOfWork {}

pub type Budget { left: Limit }

pub fn Budget.new(limit: Limit = default_limit) -> Budget { Budget { left: limit } }

// Pays for `count` jobs of `steps` each. Work that can't be afforded costs nothing, so that what's
// left can go to a smaller job.
pub fn Budget.spend(edit self, count: Size, steps: Size = 1) {
  claim fails == (count * steps > old @left)
  claim @left == if fails { old @left } else { old @left - count * steps }

  cost = count.checked_mul(steps) else fail OutOfWork {}
  if cost > @left { fail OutOfWork {} }
  @left -= cost
}

test "a job that's too large leaves the budget for smaller ones" {
  var budget = Budget(10)
  expect budget.spend(1 << 50, 1 << 50) fails OutOfWork {}
  budget.spend(2, 5)
  expect budget.spend(1) fails OutOfWork {}
}
