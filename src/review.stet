// Separates judgment from luck in a finished search.
//
// Par is what the best play scores on average, before anything is seen. Each move is judged on what
// was known when it was made, by how much it lowered the score that the best play could still
// expect. Whatever else moved the score away from par was luck.
//
// Part of a loss comes from stopping at the wrong time, and the rest from choosing the wrong house.
import ./amount { Amount }
import ./expert { Cutoff, Move }
import ./knowledge { Knowledge, Viewing }
import ./listing { Dollars, Grade, Percent }
import ./search { Search }

// `loss` is in whole dollars, and is 0 for any move that's as good as the expert's would have been.
// `too_soon` and `too_late` are the parts of it that come from stopping, here and in a Ledger.
pub data Step { move: Move, loss: Size, too_soon: Size = 0, too_late: Size = 0 }

pub data Ledger {
  par: Int = 0,
  loss: Size = 0,
  too_soon: Size = 0,
  too_late: Size = 0,
  score: Int = 0,
}

pub fn Ledger.stopping(self) -> Int { @too_soon + @too_late }

pub fn Ledger.choosing(self) -> Int {
  // Choosing and stopping add up to judgment.
  claim result + @stopping() == @loss

  @loss - @stopping()
}

pub fn Ledger.luck(self) -> Int {
  // Par, judgment and luck add up to the score.
  claim @par - @loss + result == @score

  @score - (@par - @loss)
}

pub fn Ledger.add(edit self, other: Ledger) {
  @par += other.par
  @loss += other.loss
  @too_soon += other.too_soon
  @too_late += other.too_late
  @score += other.score
}

// There's a step for each viewing, and then one for the booking.
pub data Review { known: Knowledge, steps: List<Step>, ledger: Ledger }

// Returns none until a house is booked.
pub fn Review.of(search: Search) -> Review? {
  claim (result is none) == (search.booked is none)
  claim if result is some(review) {
    review.known == search.known
      and review.ledger.score == search.score()
      and review.ledger.loss == review.steps.sum(step => step.loss)
      and review.ledger.too_soon == review.steps.sum(step => step.too_soon)
      and review.ledger.too_late == review.steps.sum(step => step.too_late)
      and review.ledger.too_soon + review.ledger.too_late <= review.ledger.loss
  }

  // **Luck is never judgment.** Par comes from the listings alone, and each move is judged on the
  // viewings that came before it.
  claim if result is some(review) and search.booked is some(chosen) {
    review.ledger.par == outlook(search.known.after(0)).whole_dollars()
      and review.steps.size == search.known.viewings.size + 1
      and review.steps.last() == judge(search.known, :book(chosen.house))
      and every at, viewing in search.known.viewings {
        review.steps[at] == judge(search.known.after(at), :view(viewing.house))
      }
  }

  known = search.known
  score = try search.score()
  booked = try search.booked
  var steps = List<Step>()
  for at, viewing in known.viewings {
    invariant steps.sum(step => step.too_soon) + steps.sum(step => step.too_late)
      <= steps.sum(step => step.loss)

    steps.push(judge(known.after(at), :view(viewing.house)))
  }

  steps.push(judge(known, :book(booked.house)))

  ledger = Ledger {
    par: outlook(known.after(0)).whole_dollars(),
    loss: steps.sum(step => step.loss),
    too_soon: steps.sum(step => step.too_soon),
    too_late: steps.sum(step => step.too_late),
    score,
  }

  Review { known, steps, ledger }
}

// This is given only what was known before the move, so how the move turned out can't affect it.
pub fn judge(known: Knowledge, move: Move) -> Step {
  // No part of a loss is counted twice, so choosing is never a gain.
  claim result.move == move and result.too_soon + result.too_late <= result.loss

  // A viewing's loss is all stopping if the best move was to book, and otherwise all choosing.
  claim if move is :view(_) {
    result.too_soon == 0
      and result.too_late == if expert.advise(known) is :book(_) { result.loss } else { 0 }
  }

  // A booking's choosing is how far its house falls short of the best one seen.
  claim if move is :book(house)
      and known.viewing_of(house) is some(booked)
      and known.best() is some(best) {
    result.too_late == 0
      and result.loss - result.too_soon == known.value_of(best) - known.value_of(booked)
  }

  match move {
    :view(house) => {
      loss = outlook(known).minus(outlook_of_viewing(known, house)).whole_dollars()
      Step { move, loss, too_late: if expert.advise(known) is :book(_) { loss } else { 0 } }
    }
    :book(house) => {
      booked = known.value_of(known.viewing_of(house) else panic("it was booked unseen"))
      best = known.value_of(known.best() else panic("a house has been viewed"))
      too_soon = outlook(known).minus(Amount(best)).whole_dollars()
      Step { move, loss: too_soon + best - booked, too_soon }
    }
  }
}

// Returns true if a step, by stopping too soon, loses at least a dollar more than the best viewing
// would add after its fee. The difference is what the viewings after that one would have added.
pub fn forgoes_later_viewings(known: Knowledge, step: Step) -> Bool {
  best = known.best() else return false
  :view(house) = expert.advise(known) else return false
  entry = known.listings[house]
  net_cents = expert.gain_cents(entry.odds, known.value_of(best)) - 100 * entry.fee
  100 * step.too_soon - net_cents >= 100
}

fn outlook_of_viewing(known: Knowledge, house: Size) -> Amount {
  entry = known.listings[house]
  var expected = Amount(-entry.fee)
  for grade in Grade.all {
    var next = copy known

    // allow(slow-guard): the outlook below costs far more than checking that the house is new.
    next.learn(Viewing { house, grade })
    expected = expected.plus(outlook(next).times(entry.odds.outcome(grade).percent, 100))
  }

  expected
}

// One way that a house could turn out.
data Chance { house: Size, value: Cutoff, percent: Percent }

// A value has a cutoff's form here, so that the two can be compared.
fn as_cutoff(value: Dollars) -> Cutoff { Cutoff { cents: value, percent: 1 } }

// Returns what the best play can expect from here: the value booked, less the fees still to be
// paid. That equals the average of the highest value among the houses, if each unseen house's
// values are capped at its cutoff and no fees are charged (Kleinberg, Waggoner and Weyl, 2016).
fn outlook(known: Knowledge) -> Amount {
  var chances = List<Chance>()
  for house, entry in known.listings {
    if known.viewing_of(house) is some(viewing) {
      chances.push(Chance { house, value: as_cutoff(known.value_of(viewing)), percent: 100 })
    } else {
      cap = expert.cutoff(entry)
      for grade in Grade.all {
        outcome = entry.odds.outcome(grade)
        value = as_cutoff(outcome.value)
        chances.push(Chance {
          house,
          value: if value.is_above(cap) { cap } else { value },
          percent: outcome.percent,
        })
      }
    }
  }

  average_highest(chances, known.listings.size)
}

// Goes up through the values, keeping the average of the highest among those so far, given that no
// house turns out better than them. Each new value is then the highest if its house turns out that
// way, and otherwise the average is what it was.
fn average_highest(take chances: List<Chance>, houses: Size) -> Amount {
  var rising = chances, percent_below = List.filled(houses, 0), average = Amount(0)
  rising.sort_with((one, other) => other.value.is_above(one.value))
  for chance in rising {
    below = percent_below[chance.house]
    so_far = below + chance.percent
    value = chance.value.amount()

    // A house's worst outcome leaves nothing of the old average, whose digits would only slow this.
    average = if below == 0 {
      value
    } else {
      value.times(chance.percent, so_far).plus(average.times(below, so_far))
    }

    percent_below[chance.house] = so_far
  }

  average
}
