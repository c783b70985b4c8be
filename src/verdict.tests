import random
import ./helpers { factors_of, poly_of }

fn verdict_on(problem: Str, answer: [Factor], limit: Limit = work.default_limit) -> Str {
  var search = Budget(limit), reading = Budget()
  match judge(factoring.factor(poly_of(problem), edit search), answer, limit, edit reading) {
    :right(_) => "right"
    :unfinished(_) => "unfinished"
    :wrong(_, _) => "wrong"
    :undecided(_) => "undecided"
  }
}

const quartic = "6x^4 + 6x^3 - 6x^2 - 6x"

test "a right answer may be written in many ways" {
  answer = each(
    "6x(x - 1)(x + 1)^2",
    "(1 + x)(x - 1)x(x + 1)6",
    "-6x(1 - x)(x + 1)^2",
    "2 * 3(-x)(-x - 1)^2(1 - x)",
    "[(x + 1)(x - 1)](6x)(x + 2 - 1)",
  )
  expect verdict_on(quartic, factors_of(answer)) == "right"
}

test "an answer is unfinished if a number, a letter or a piece can still be taken out" {
  answer = each(
    quartic,
    "6x(x^2 - 1)(x + 1)",
    "3x(2x - 2)(x + 1)^2",
    "6(x^2 - x)(x + 1)^2",
    "6x(x - 1)(x^2 + 2x + 1)",
    "6x^3(x + 1) - 6x(x + 1)",
  )
  expect verdict_on(quartic, factors_of(answer)) == "unfinished"
}

test "an answer that multiplies to something else is wrong, however finished it looks" {
  answer = each(
    "6x(1 - x)(x + 1)^2",
    "x(x - 1)(x + 1)^2",
    "6x(x - 1)(x + 1)",
    "6y(y - 1)(y + 1)^2",
    "6x(x^2 - 1)(x + 2)",
    "0",
  )
  expect verdict_on(quartic, factors_of(answer)) == "wrong"
}

test "a minus sign doesn't count as a split, and a repeat does" {
  expect verdict_on("1 - x", factors_of(each("1 - x", "-(x - 1)", "(-1)^3(x - 1)"))) == "right"
  expect verdict_on("-(x + 1)^2", factors_of("-x^2 - 2x - 1")) == "unfinished"
}

test "numbers and single terms" {
  expect verdict_on("0", factors_of("0")) == "right"
  expect verdict_on("12x^2", factors_of("12x^2")) == "right"
  expect verdict_on("1", factors_of("x^0")) == "right"
  expect verdict_on("12", factors_of("13")) == "wrong"
}

test "with too little work an answer is undecided, unless it's wrong" {
  expect verdict_on("x^4 + 1", factors_of("x^4 + 1"), limit: 1000) == "undecided"
  expect verdict_on("x^5 + x + 1", factors_of("x^5 + x + 1"), limit: 1000) == "undecided"
  expect verdict_on("x^4 + 1", factors_of("x^4 + 2"), limit: 0) == "wrong"
}

table Written | text: Str {
  number      | "(-2)"
  letter      | "(x)"
  linear      | "(x + 1)"
  backward    | "(1 - x)"
  two_letters | "(x - y)^2"
  stubborn    | "(x^4 + 1)"
  unfinished  | "(x^2 - 4)"
}

test "the order of the factors never changes the verdict" (
  written: List<Written>,
  seed: u8,
  is_off: Bool,
  work_bits: u8,
) {
  var texts = written.first_items(6).map(each => each.text) + ["(3)"]
  stated = "{texts.join("")} + {if is_off { 1 } else { 0 }}"
  limit = 1 << (Int(work_bits) % 30)
  before = verdict_on(stated, factors_of(texts.join("")), limit)
  expect (before == "wrong") == is_off

  var rng = random.new(seed), unsorted = factors_of(texts.join(""))
  rng.shuffle(edit texts)
  rng.shuffle(edit unsorted)
  expect verdict_on(stated, factors_of(texts.join("")), limit) == before
  expect verdict_on(stated, unsorted, limit) == before
}

// The least work with which the answer can be compared with the problem.
fn least_work(problem: Factorization, answer: Str) -> Int {
  var low = 0, high = 1 << 24
  while low < high {
    middle = (low + high) / 2
    var budget = Budget(middle)
    _ = judge_as_written(problem, helpers.expression_of(answer), 0, edit budget) catch _ {
      low = middle + 1
      continue
    }

    high = middle
  }

  low
}

test "the order of the factors doesn't decide whether they're too large to compare" (
  written: List<Written>,
  seed: u8,
) {
  var texts = written.first_items(4).map(each => each.text) + ["(3)"]
  var rng = random.new(seed), search = Budget(0)
  problem = factoring.factor(poly_of(texts.join("")), edit search)
  before = least_work(problem, texts.join(""))
  expect 0 < before < 1 << 24

  rng.shuffle(edit texts)
  expect least_work(problem, texts.join("")) == before
}

test "a factor that was proved unsplittable is still so with its signs turned" {
  problem = "(x - 2)(x^10003 + 15x + 30)"
  answer = each(problem, "(2 - x)(-x^10003 - 15x - 30)")
  expect verdict_on(problem, factors_of(answer), limit: 1_000_000) == "right"
}

test "where the signs sit never changes the verdict, whatever the limit" (written: List<Written>) {
  answer = factors_of("3" + written.first_items(3).map(each => each.text).join(""))
  turned = answer.flat_map(factor => [
    Factor { ..factor, base: factor.base.neg() },
    Factor { ..factor, base: poly_of("-1") },
  ])

  // Each limit is a quarter more than the last, so that some fall where the work is only just
  // enough.
  var limit = 100
  while limit < 30_000 {
    problem = product.text(answer)
    expect verdict_on(problem, turned, limit) == verdict_on(problem, answer, limit)
    limit += limit / 4
  }
}
