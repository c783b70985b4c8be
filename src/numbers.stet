// Whole numbers of any size, and what it costs to work with them.
import big { Integer }

pub fn whole(n: Int) -> Integer {
  claim result.value() == n

  Integer.from_int(n)
}

// The number's length in machine words.
pub fn words(n: Integer) -> Size { n.magnitude.limbs.size }

// The steps that it takes to multiply or divide numbers of these lengths, and to store the result.
pub fn product_steps(a_words: Size, b_words: Size) -> Size {
  20 + a_words + b_words + a_words * b_words / 2
}
