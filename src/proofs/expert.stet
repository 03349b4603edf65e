// The arithmetic of fractions behind the claims about cutoffs.
part of expert

proof fn amounts_are_ordered(a: Cutoff, b: Cutoff, c: Cutoff) {
  claim if lead(a, b) >= 0 and lead(b, c) >= 0 {
    lead(a, c) >= 0 and if lead(a, b) > 0 or lead(b, c) > 0 { lead(a, c) > 0 }
  }

  prove lead(a, c) * b.percent == lead(a, b) * c.percent + lead(b, c) * a.percent
}

// Each is where a viewing would break even if only the best one, two or three outcomes counted.
spec fn are_candidates(entry: Listing, one: Cutoff, two: Cutoff, three: Cutoff) -> Bool {
  Odds { poor, fair, great } = entry.odds
  one.cents == great.value * great.percent - 100 * entry.fee
    and one.percent == great.percent
    and two.cents == one.cents + fair.value * fair.percent
    and two.percent == one.percent + fair.percent
    and three.cents == two.cents + poor.value * poor.percent
    and three.percent == two.percent + poor.percent
}

// The outcomes that really count are the ones that add the most.
proof fn surplus_is_greatest_lead(
  entry: Listing,
  one: Cutoff,
  two: Cutoff,
  three: Cutoff,
  in_hand: Cutoff,
) {
  require are_candidates(entry, one, two, three)

  claim surplus(entry, in_hand) == max(
    max(-100 * entry.fee * in_hand.percent, lead(one, in_hand)),
    max(lead(two, in_hand), lead(three, in_hand)),
  )

  Odds { poor, fair, great } = entry.odds
  Cutoff { cents, percent } = in_hand
  (low, middle, high) =
    (poor.value * percent - cents, fair.value * percent - cents, great.value * percent - cents)
  prove low <= middle <= high  // So the outcomes that count are the top few.

  // Each candidate's lead adds one more outcome's excess, which helps only if that's above zero.
  prove lead(one, in_hand) == great.percent * high - 100 * entry.fee * percent
  prove lead(two, in_hand) == lead(one, in_hand) + fair.percent * middle  // Fair counts too.
  prove lead(three, in_hand) == lead(two, in_hand) + poor.percent * low
}

proof fn highest_breaks_even(
  entry: Listing,
  one: Cutoff,
  two: Cutoff,
  three: Cutoff,
  highest: Cutoff,
) {
  require are_candidates(entry, one, two, three)
  require highest == one or highest == two or highest == three
  require lead(highest, one) >= 0 and lead(highest, two) >= 0 and lead(highest, three) >= 0

  claim surplus(entry, highest) == 0
  claim every best: Dollars {
    pays_off(entry, best) == (best * highest.percent < highest.cents)
  } by {
    in_hand = Cutoff { cents: best, percent: 1 }
    surplus_is_greatest_lead(entry, one, two, three, in_hand)
    amounts_are_ordered(highest, one, in_hand)
    amounts_are_ordered(highest, two, in_hand)
    amounts_are_ordered(highest, three, in_hand)
  }

  // No candidate leads the highest, and one equals it, so the greatest lead is 0.
  surplus_is_greatest_lead(entry, one, two, three, highest)
}

proof fn overtakes(listings: [Listing], house: Size, leader: Size) {
  require house < listings.size and leader < listings.size
  require cutoff(listings[house]).is_above(cutoff(listings[leader]))

  claim comes_first(listings, house, leader)
  claim every other in 0..listings.size {
    if comes_first(listings, leader, other) { comes_first(listings, house, other) }
  } by {
    amounts_are_ordered(cutoff(listings[house]), cutoff(listings[leader]), cutoff(listings[other]))
  }
}

// If any house is worth viewing, so is one that comes before it.
proof fn first_is_worthwhile(listings: [Listing], house: Size, best: Dollars) {
  require house < listings.size

  claim every other in 0..listings.size {
    if comes_first(listings, house, other) and pays_off(listings[other], best) {
      pays_off(listings[house], best)
    }
  } by {
    in_hand = Cutoff { cents: best, percent: 1 }
    amounts_are_ordered(cutoff(listings[house]), cutoff(listings[other]), in_hand)
  }
}
