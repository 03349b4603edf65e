// Exact amounts of money. Real averages often end in exactly 50 cents, and a float's error would
// decide which way those were rounded.
import big { Integer }

// `numerator / denominator` dollars. The odds of forty houses multiply to more than an Int holds.
// It isn't kept in lowest terms, so two equal amounts may not be `==`.
pub type Amount { numerator: Integer, denominator: Integer }

pub fn Amount.new(numerator: Int, denominator: Int = 1) -> Amount {
  require denominator > 0

  Amount { numerator: Integer.from_int(numerator), denominator: Integer.from_int(denominator) }
}

pub fn Amount.plus(self, other: Amount) -> Amount {
  Amount {
    numerator: @numerator.mul(other.denominator).add(other.numerator.mul(@denominator)),
    denominator: @denominator.mul(other.denominator),
  }
}

pub fn Amount.minus(self, other: Amount) -> Amount { @plus(other.times(-1, 1)) }

pub fn Amount.times(self, numerator: Int, denominator: Int) -> Amount {
  require denominator > 0

  Amount {
    numerator: @numerator.mul_int(numerator),
    denominator: @denominator.mul_int(denominator),
  }
}

// Rounds to the nearest dollar, and a half away from zero.
pub fn Amount.whole_dollars(self) -> Int {
  dollars = @numerator.div_rounded(@denominator, :half_up) else panic("denominators are positive")
  dollars.to_int() else panic("amounts are about the size of a house's value")
}

expect [49, 50, -49, -50].map(cents => Amount(cents, 100).whole_dollars()) == [0, 1, 0, -1]
expect Amount(7, 3).times(3, 2).plus(Amount(4, 3)).minus(Amount(1, 3)).whole_dollars() == 5
