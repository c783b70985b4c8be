// Shows that some numbers have no common factor. The library's gcd is only tested, so the evidence
// doesn't rely on it.
import big { Integer }
import ./numbers { Whole, divides_exactly, whole }
import ./work { Budget }

pub spec fn have_no_common_factor(all: [Integer]) -> Bool {
  every d: Whole {
    d.value < 2 or any n in all { not divides_exactly(d.value, n.value()) }
  }
}

pub fn holds(all: [Integer], edit budget: Budget) -> Bool {
  claim if succeeds and result { have_no_common_factor(all) }

  var common = whole(0)
  for at, n in all {
    invariant every d: Whole {
      if every done in all[..at] { divides_exactly(d.value, done.value()) } {
        d.value < 2 or divides_exactly(d.value, common.value())
      }
    }

    budget.spend(20, numbers.product_steps(numbers.words(common), numbers.words(n)))
    common = gcd(Pair { a: common, b: n.abs() })
    if numbers.is_one(common) { return true }
  }

  false
}

data Pair { a: Integer, b: Integer }

spec fn Pair.is_divided_by(self, d: Int) -> Bool {
  d >= 2 and divides_exactly(d, @a.value()) and divides_exactly(d, @b.value())
}

// Euclid's algorithm.
fn gcd(start: Pair) -> Integer {
  claim every d: Whole {
    if start.is_divided_by(d.value) { divides_exactly(d.value, result.value()) }
  }

  var pair = copy start
  while pair.a.div_rem_floor(pair.b) is some(division) {
    invariant every d: Whole {
      if start.is_divided_by(d.value) { pair.is_divided_by(d.value) }
    }

    prove every d: Whole {
      if pair.is_divided_by(d.value) { divides_exactly(d.value, division.remainder.value()) }
    }

    pair = Pair { a: pair.b, b: division.remainder }.skipped_ahead()
  }

  pair.a
}

// Lehmer's shortcut: takes many of Euclid's steps at once, by working them out on the leading bits.
// Those quotients may be a little off, which is harmless, since each step can be undone.
fn Pair.skipped_ahead(take self) -> Pair {
  claim every d: Whole {
    if (old self).is_divided_by(d.value) { result.is_divided_by(d.value) }
  }

  shift = @a.magnitude.bit_length() - 120
  if shift <= 0 { return self }

  var x = @a.shr(shift).to_i128() else panic("it has 120 bits")
  var y = @b.shr(shift).to_i128() else panic("it's smaller")
  var first = (1, 0), second = (0, 1)
  while y >= i128(1) << 62 {
    quotient = Int(x / y)
    x = replace(edit y, x % y)
    first = replace(edit second, (first.0 - quotient * second.0, first.1 - quotient * second.1))
  }

  Pair { a: @combined(first.0, first.1), b: @combined(second.0, second.1) }
}

fn Pair.combined(self, times_a: Int, times_b: Int) -> Integer {
  claim every d: Whole {
    if @is_divided_by(d.value) { divides_exactly(d.value, result.value()) }
  }

  sum = @a.mul_int(times_a).add(@b.mul_int(times_b))
  prove every d: Whole {
    if @is_divided_by(d.value) {
      divides_exactly(d.value, sum.value()) and divides_exactly(d.value, -sum.value())
    }
  }

  sum.abs()
}
