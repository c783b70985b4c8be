// Ideals, as words for claims about arithmetic modulo a prime and a polynomial at once.
part proofs/ideals

import ./coefficients { agree_modulo, item, plus, raised, times, value }
import ./numbers { Whole }

// All the sums of a multiple of the prime, a multiple of `f` and a multiple of `g`.
pub spec data Ideal { prime: Int, f: List<Int>, g: List<Int> = [] }

pub spec data Multipliers { of_prime: List<Int> = [], of_f: List<Int> = [], of_g: List<Int> = [] }

pub spec fn Ideal.gives(self, by: Multipliers, a: [Int]) -> Bool {
  every x: Whole {
    value(a, x.value)
      == @prime * value(by.of_prime, x.value)
        + value(by.of_f, x.value) * value(@f, x.value)
        + value(by.of_g, x.value) * value(@g, x.value)
  }
}

pub spec fn Ideal.has(self, a: [Int]) -> Bool {
  opaque

  any by: Multipliers { @gives(by, a) }
}

pub spec fn Ideal.equates(self, a: [Int], b: [Int]) -> Bool { @has(plus(a, -1, b)) }

// Modulo the prime, `f` shares no factor with x^(prime^d) - x, for any d up to half its degree.
pub spec fn meets_ben_or(f: [Int], prime: Int) -> Bool {
  every d in 1..(f.size - 1) / 2 + 1 { shares_nothing(f, prime, d) }
}

pub spec fn shares_nothing(f: [Int], prime: Int, d: Int) -> Bool {
  Ideal { prime, f, g: plus(raised([0, 1], prime.power(d)), -1, [0, 1]) }.has([1])
}
