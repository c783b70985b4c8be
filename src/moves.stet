// A move splits one piece into parts. The methods only propose moves, and this module checks them.
import ./evidence { Reason }
import ./points { Point }
import ./poly { Poly }
import ./product { Factor }
import ./work { Budget }

// `working` has the lines that show how the parts were found.
pub data Move { title: Text, working: List<Text> = [], parts: List<Factor> }

// What a method proposes. Nothing is believed until it has been checked.
pub type Finding = move(Move) | reason(Reason)

pub type Split { pub readonly piece: Poly, pub readonly move: Move }
  claim every point: Point { product.value(@move.parts, point) == @piece.value(point) }

// Returns none unless the parts multiply back to the piece.
pub fn check(piece: Poly, take move: Move, edit budget: Budget) -> Split? {
  claim if succeeds and result is some(split) { split.piece == piece }

  move.parts.sort_with((a, b) => a.is_before(b))
  if product.multiply_out(move.parts, edit budget) != piece { return none }
  Split { piece, move }
}

pub fn parts(bases: [Poly]) -> List<Factor> { bases.map(base => Factor { base }) }

// Every other method counts on this one having been tried: on a piece that starts with a positive
// term, and whose terms have no number or letter in common.
pub fn common_factor(piece: Poly, edit budget: Budget) -> Move? {
  (common, rest) = piece.take_out_common_term(edit budget)
  if common.poly().is_one() { return none }

  letters =
    common.letters.powers.map(p => Factor { base: Poly.letter(p.letter), power: p.exponent })
  others = parts([Poly.constant(common.coefficient), rest]).filter(part => not part.base.is_one())
  title = if rest.is_one() {
    "A single term is a product already"
  } else {
    "Take out the common factor {common.text()}"
  }

  Move { title, parts: letters + others }
}
