// A season of arriving families. This module knows nothing about the screen or the keys.
import random
import ./catalog { Week }
import ./family
import ./review { Ledger }
import ./round { Round }

// One family arrives in each.
pub const weeks: List<Week> = [:quiet, :usual, :peak, :peak, :usual, :quiet]

pub data Placement { family_name: Text, player: Ledger, expert: Ledger, is_coached: Bool }

// How a season went. It covers just the families that were housed, of whom `coached` were coached.
pub data Summary { seed: u64, families: Size, coached: Size, player: Ledger, expert: Ledger }

pub type Game {
  pub readonly seed: u64,
  // The rounds before this one, or all of them once the season is over.
  pub readonly past: List<Placement> = [],
  pub round: Round,
  // The seasons before this one in which a family was housed, oldest first.
  earlier: List<Summary> = [],
  pub shows_help: Bool = false,
  pub asks_to_quit: Bool = false,
}

pub fn Game.new(seed: u64) -> Game {
  claim result.seed == seed and result.housed().is_empty() and result.earlier.is_empty()

  Game { seed, round: deal(seed, 0) }
}

// Each round has its own generator, so a seed gives the same season however it's played.
fn deal(seed: u64, number: Size) -> Round {
  var casting = random.stream(seed, 0), rng = random.stream(seed, number + 1)
  arrivals = casting.sample(family.cast, weeks.size)
  Round.new(arrivals[number], weeks[number], edit rng)
}

pub fn Game.is_over(self) -> Bool { @past.size == weeks.size }

pub fn Game.is_last_round(self) -> Bool { @past.size == weeks.size - 1 }

// A season is under way from its first paid viewing until its end.
pub fn Game.is_under_way(self) -> Bool {
  // Before the end, it's under way whenever there's a fee or a booking to lose.
  claim if not result and not @is_over() {
    @round.search.known.fees() == 0 and @housed().is_empty()
  }

  claim if result {
    @past.size != weeks.size and @past.size + @round.search.known.viewings.size > 0
  }

  not @is_over() and (not @past.is_empty() or not @round.search.known.viewings.is_empty())
}

// Moves on to the next family, or ends the season. It does nothing until this one is housed.
pub fn Game.advance(edit self) {
  claim @housed() == (old self).housed()
  claim @past == @housed()
  claim @seed == old @seed and @earlier == old @earlier

  if @is_over() { return }
  debrief = @round.debrief else return
  @past.push(Placement {
    family_name: @round.guests.name,
    player: debrief.player.ledger,
    expert: debrief.expert.ledger,
    is_coached: @round.is_coached,
  })

  if not @is_over() { @round = deal(@seed, @past.size) }
}

// Starts a season with the next seed, and keeps the results so far.
pub fn Game.play_again(edit self) {
  // **Nothing lost, nothing twice.** The results stay as they were.
  claim @results() == (old self).results() and @earlier == @results()

  // The season is the one that starting the program with its seed would give.
  claim @seed == old @seed +% 1
  claim identical(self, Game { ..Game.new(@seed), earlier: @earlier })

  self = Game { ..Game.new(@seed +% 1), earlier: @results() }
}

// Returns the player's total and the expert's, for every family that's been housed.
pub fn Game.totals(self) -> (Ledger, Ledger) {
  // **Exact total.** Each family that's been housed counts once.
  claim is_total(result.0, @housed().map(each => each.player))
  claim is_total(result.1, @housed().map(each => each.expert))

  var player = Ledger {}, expert = Ledger {}
  for at, placement in @past {
    invariant is_total(player, @past[..at].map(each => each.player))
    invariant is_total(expert, @past[..at].map(each => each.expert))

    player.add(placement.player)
    expert.add(placement.expert)
  }

  if not @is_over() and @round.debrief is some(debrief) {
    player.add(debrief.player.ledger)
    expert.add(debrief.expert.ledger)
  }

  (player, expert)
}

// Returns every season of this run in which a family was housed, oldest first.
pub fn Game.results(self) -> List<Summary> {
  // This season comes last, and just once.
  claim @earlier.is_prefix_of(result)
  claim result.size == @earlier.size + if @housed().is_empty() { 0 } else { 1 }
  claim if not @housed().is_empty() { result.last() == @summary() }

  var seasons = copy @earlier
  if @summary() is some(latest) { seasons.push(latest) }
  seasons
}

// Sums up this season so far, or returns none if nobody has been housed.
pub fn Game.summary(self) -> Summary? {
  claim (result is none) == @housed().is_empty()
  claim if result is some(season) {
    season.seed == @seed
      and season.families == @housed().size
      and season.coached == @housed().count(each => each.is_coached)
      and is_total(season.player, @housed().map(each => each.player))
      and is_total(season.expert, @housed().map(each => each.expert))
  }

  var families = @past.size, coached = @past.count(placement => placement.is_coached)
  if not @is_over() and @round.debrief is not none {
    families += 1
    if @round.is_coached { coached += 1 }
  }

  if families == 0 { return none }
  (player, expert) = @totals()
  Summary { seed: @seed, families, coached, player, expert }
}

// Every family that's been housed, including one whose debrief is still open.
pub spec fn Game.housed(self) -> [Placement] {
  if @past.size == weeks.size { return @past }
  both = @round.debrief else return @past
  (player, expert) = (both.player.ledger, both.expert.ledger)
  @past
    + [Placement { family_name: @round.guests.name, player, expert, is_coached: @round.is_coached }]
}

spec fn is_total(total: Ledger, parts: [Ledger]) -> Bool {
  total.par == parts.sum(part => part.par)
    and total.loss == parts.sum(part => part.loss)
    and total.too_soon == parts.sum(part => part.too_soon)
    and total.too_late == parts.sum(part => part.too_late)
    and total.score == parts.sum(part => part.score)
}
