// What anyone can see of a house for free: its description, its fee and its odds.
import ./house { House }

// A fee or a house's value. The catalog stays far below the top of this range.
pub type Dollars = Int where 0 <= it <= 9999
pub type Percent = Int where 1 <= it <= 100

// The ways that a house can turn out.
pub table Grade | title: Str {
  poor          | "Poor"
  fair          | "Fair"
  great         | "Great"
}

pub data Outcome { value: Dollars, percent: Percent }

pub data Odds { poor: Outcome, fair: Outcome, great: Outcome }
  where poor.percent + fair.percent + great.percent == 100
    and poor.value <= fair.value <= great.value

pub data Listing { house: House, fee: Dollars, odds: Odds }

pub fn Odds.outcome(self, grade: Grade) -> Outcome {
  match grade {
    :poor => @poor
    :fair => @fair
    :great => @great
  }
}

// Dollars times a percentage is cents, so this is exact.
pub fn Odds.average_cents(self) -> Int {
  @poor.value * @poor.percent + @fair.value * @fair.percent + @great.value * @great.percent
}

// One of a hundred equally likely numbers.
pub type Roll = Int where 0 <= it < 100

pub fn Odds.grade_for(self, roll: Roll) -> Grade {
  if roll < @poor.percent {
    :poor
  } else if roll < @poor.percent + @fair.percent {
    :fair
  } else {
    :great
  }
}

// **Honest odds.** Each grade gets as many of the hundred rolls as the listing says.
pub proof fn odds_are_honest(odds: Odds, grade: Grade) {
  claim range_list(0, 100).count(roll => odds.grade_for(roll) == grade)
    == odds.outcome(grade).percent

  count_of_first_rolls(odds, grade, 100)
}

proof fn count_of_first_rolls(odds: Odds, grade: Grade, rolls: Int) {
  require 0 <= rolls <= 100

  claim range_list(0, rolls).count(roll => odds.grade_for(roll) == grade) == match grade {
    :poor => min(rolls, odds.poor.percent)
    :fair => max(0, min(rolls - odds.poor.percent, odds.fair.percent))
    :great => max(0, rolls - odds.poor.percent - odds.fair.percent)
  }

  if rolls > 0 { count_of_first_rolls(odds, grade, rolls - 1) }
}
