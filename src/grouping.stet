// Factoring by grouping: the terms are dealt into two groups, and each group is factored alone.
import ./identities
import ./moves { Move }
import ./poly { Poly, Term }
import ./product { Factor }
import ./work { Budget }

// Each term doubles the ways to group them. Longer pieces are left to the general methods.
const most_terms = 8

// `common` times `factors` is `sum`.
data Group { sum: Poly, common: Term, rest: Poly, factors: List<Factor> }

pub fn find(piece: Poly, edit budget: Budget) -> Move? {
  if not 4 <= piece.terms.size <= most_terms { return none }

  // Bit i says whether term i is in the first group, which always has the first term.
  var pairs = List<(Group, Group)>()
  for chosen in 1..(1 << piece.terms.size) - 1 by 2 {
    var first = List<Term>(), second = List<Term>()
    for at, term in piece.terms {
      if (chosen >> at) & 1 == 1 { first.push(term) } else { second.push(term) }
    }

    pairs.push((group_of(first, edit budget), group_of(second, edit budget)))
  }

  // Plain grouping is preferred to grouping that needs an identity.
  for (a, b) in pairs {
    if a.rest == b.rest { return sharing(a, b, a.rest, edit budget) }
  }

  for (a, b) in pairs {
    if shared_factor(a, b) is some(shared) { return sharing(a, b, shared, edit budget) }
    if two_squares(a, b, edit budget) is some(move) { return move }
  }

  none
}

fn group_of(terms: [Term], edit budget: Budget) -> Group {
  sum = Poly.sum_of(terms)
  (common, rest) = sum.take_out_common_term(edit budget)
  factors = if identities.find(rest, edit budget) is some(move) {
    move.parts
  } else {
    moves.parts([rest])
  }

  Group { sum, common, rest, factors }
}

fn shared_factor(a: Group, b: Group) -> Poly? {
  candidates = a.factors.map(factor => factor.base) + [a.rest]
  candidates.first_where(
    base => not base.is_one() and (b.rest == base or b.factors.any(factor => factor.base == base))
  )
}

fn sharing(a: Group, b: Group, shared: Poly, edit budget: Budget) -> Move {
  left = a.sum.div(shared, edit budget) else panic("it's a factor of the group")
  right = b.sum.div(shared, edit budget) else panic("it's a factor of the group")
  multiples = [left, right].map(quotient => if quotient.terms is [term] {
    product.multiple_text(term, "({shared.text()})")
  } else {
    "({quotient.text()})({shared.text()})"
  })

  Move {
    title: "Group the terms",
    working: ["{grouped_text(a, b)} = {poly.sum_text(multiples)}"],
    parts: moves.parts([shared, left.add(right)]),
  }
}

// One group is a square, and the other is minus a square, as in (x^2 + 2x + 1) - y^2.
fn two_squares(a: Group, b: Group, edit budget: Budget) -> Move? {
  if not b.sum.starts_negative() { return none }
  first = try a.square_root(edit budget)
  second = try b.square_root(edit budget)
  identities.difference_of_squares("Group the terms as {grouped_text(a, b)}", first, second)
}

// Ignores the group's sign.
fn Group.square_root(self, edit budget: Budget) -> Poly? {
  common = (try @common.abs().root(2, edit budget)).poly()
  if @rest.is_one() { return common }
  [Factor { base, power: 2 }] = @factors else return none
  base.mul(common, edit budget)
}

fn grouped_text(a: Group, b: Group) -> Text {
  second = if b.sum.starts_negative() { "-({b.sum.neg().text()})" } else { "({b.sum.text()})" }
  poly.sum_text(["({a.sum.text()})", second])
}
