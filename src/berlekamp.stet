// Berlekamp's method of factoring modulo a prime p. If v^p = v modulo f, then f is the product of
// gcd(f, v - s) over the remainders s. Those v are the solutions of linear equations, and there are
// as many independent ones as f has factors.
import ./field { Field, Residues }
import ./work { Budget }

// `f` has a leading coefficient of 1, and no repeated factor. Its factors come by rising degree.
pub fn factor(field: Field, f: [Int], edit budget: Budget) -> List<Residues> {
  solutions = fixed_polynomials(field, f, edit budget)
  var factors: List<Residues> = [copy f]
  for v in solutions {
    if factors.size == solutions.size { break }

    var finer = List<Residues>()
    for piece in factors { finer.append(split_by(field, piece, v, edit budget)) }
    factors = finer
  }

  factors.sorted_by(piece => (piece.size, piece.reversed()))
}

fn split_by(field: Field, f: [Int], v: [Int], edit budget: Budget) -> List<Residues> {
  reduced = field.div_rem(v, f, edit budget).1
  if reduced.size <= 1 { return [copy f] }

  var parts = List<Residues>()
  for s in 0..field.prime {
    part = field.gcd(f, field.sub(reduced, [s]), edit budget)
    if part.size > 1 { parts.push(part) }
  }

  parts
}

// A basis of the solutions of v^p = v modulo f, by Gaussian elimination. The first half of a row is
// v^p - v, and the second half is v.
fn fixed_polynomials(field: Field, f: [Int], edit budget: Budget) -> List<Residues> {
  degree = f.size - 1
  budget.spend(degree * degree, degree / 2 + 10)
  x_to_the_p = field.frobenius([0, 1], f, edit budget)
  var pivots = List<(Size, List<Int>)>(), solutions = List<Residues>(), power: Residues = [1]
  for at in 0..degree {
    var row = copy power
    row.grow_to(degree + at + 1, 0)
    row[at] = (row[at] + field.prime - 1) % field.prime
    row[degree + at] = 1
    for (column, pivot) in pivots {
      field.add_multiple(edit row, pivot, (field.prime - row[column]) % field.prime)
    }

    if row[..degree].find_where(n => n != 0) is some(column) {
      pivots.push((column, field.scale(row, field.reciprocal(row[column]))))
    } else {
      solutions.push(copy row[degree..])
    }

    power = field.mul_mod(x_to_the_p, power, f, edit budget)
  }

  solutions
}
