// From the grounds of an elementary reason to the fact that the piece has no split.
part of grounds

pub proof fn rule_out_a_split(piece: Poly, reason: Reason) {
  require hold(piece, reason), is_elementary(reason)
  claim not can_split(piece)

  if reason is :after_substituting(replacements, image, inner) {
    rule_out_a_split_of_the_list(image, inner)

    // A split of the piece would have split the image.
    image_speaks_for_piece(piece, replacements, image)
  } else if reason is :degree_one | :linear_in(_) {
    prove every g: Poly {
      every h: Poly { not is_split(piece, g, h) }
    } by {
      products.parts_have_degrees(piece, g, h)
      if reason is :linear_in(letter) { products.simply_linear_has_no_split(piece, g, h, letter) }
    }
  } else {
    // A piece in one letter is its own image.
    prove substitution.leaves_multiple(piece, [], piece, Whole { value: 1 }.value)
    rule_out_a_split_of_the_list(piece, reason)
    image_speaks_for_piece(piece, [], piece)
  }
}

// Whatever the reason for the image, if it has no split then the piece has none.
pub proof fn image_speaks_for_piece(piece: Poly, replacements: [Replacement], image: Poly) {
  require piece.top_degree() >= 1, has_no_common_number(piece), is_image(piece, replacements, image)
  claim if can_split(piece) { list_can_split(image.as_list()) }

  prove every scale: Whole {
    every g: Poly {
      every h: Poly {
        if substitution.leaves_multiple(piece, replacements, image, scale.value)
            and is_split(piece, g, h) {
          list_can_split(image.as_list())
        }
      }
    }
  } by {
    lines.split_shows_in_image(piece, g, h, replacements, image, scale.value)
  }
}

proof fn rule_out_a_split_of_the_list(piece: Poly, reason: Reason) {
  require hold(piece, reason),
    reason is :degree_one | :discriminant(_) | :no_rational_root(_) | :eisenstein(_)
  claim not list_can_split(piece.as_list())

  f = piece.as_list()
  prove every parts: Parts { not parts.split(f, 1) } by {
    if reason is :discriminant(_) { classroom.discriminant_is_square(f, parts) }
    if reason is :no_rational_root(tried) { classroom.cubic_has_root(f, parts, tried) }
    if reason is :eisenstein(prime) { classroom.eisenstein_fails(f, parts, prime) }
  }
}

// The claim about recombinations would say nothing if no split could be one. This one is: 2x^2 -
// x - 1 is (2x + 1)(x - 1), and modulo 81 its factors are x - 40 and x - 1.
pub proof fn a_true_split_is_a_recombination() {
  claim is_recombination([-1, -1, 2], [[-40, 1], [-1, 1]], 81, Recombination {
    chosen: [0],
    g: [1, 2],
    h: [-2, 2],
  })

  prove picked([[-40, 1], [-1, 1]], [0]) == [[-40, 1]]

  coefficients.ends_of_times([2], [-40, 1])
  coefficients.ends_of_times([1, 2], [-2, 2])
  prove product_of(2, [[-40, 1]]) == [-80, 2]
}

// Two lists of coefficients, each of degree 1 or more, that multiply to `scale` times `f`.
pub spec data Parts { g: List<Int>, h: List<Int> }

pub spec fn Parts.split(self, f: [Int], scale: Int) -> Bool {
  @g.size >= 2
    and @h.size >= 2
    and @g.size + @h.size - 1 == f.size
    and f[f.size - 1] != 0
    and every x: Whole {
      coefficients.value(@g, x.value) * coefficients.value(@h, x.value)
        == scale * coefficients.value(f, x.value)
    }
}

pub spec fn list_can_split(f: [Int]) -> Bool {
  any parts: Parts { parts.split(f, 1) }
}
