// What anyone can see of a house for free: its description, its fee and its odds.
import ./house { House }

// A fee or a house's value. The catalog stays far below the top of this range.
pub type Dollars = Int where 0 <= it <= 9999
pub type Percent = Int where 1 <= it <= 100

// The ways that a house can turn out.
pub table Grade | title: Str {
  poor          | "Poor"
  fair          | "Fair"
  great         | "Great"
}

pub data Outcome { value: Dollars, percent: Percent }

pub data Odds { poor: Outcome, fair: Outcome, great: Outcome }
  where poor.percent + fair.percent + great.percent == 100
    and poor.value <= fair.value <= great.value

pub data Listing { house: House, fee: Dollars, odds: Odds }

pub fn Odds.outcome(self, grade: Grade) -> Outcome {
  match grade {
    :poor => @poor
    :fair => @fair
    :great => @great
  }
}
