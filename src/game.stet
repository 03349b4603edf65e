// A season of arriving families. This module draws nothing and reads no keys. The screens' own
// state is in `Game.screen`, and the other fields belong to the rules.
import random
import ./catalog { Week }
import ./family
import ./review { Ledger }
import ./round { Round }
import ./screen_state { GameScreen }

// One family arrives in each.
pub const weeks: List<Week> = [:quiet, :usual, :peak, :peak, :usual, :quiet]

pub data Placement { family_name: Text, player: Ledger, expert: Ledger, is_coached: Bool }

// How a season went. It covers just the families that were housed, of whom `coached` were coached.
pub data Summary {
  seed: u64,
  families: Size = 0,
  coached: Size = 0,
  player: Ledger = Ledger {},
  expert: Ledger = Ledger {},
}

fn Summary.add(edit self, placement: Placement) {
  @families += 1
  if placement.is_coached { @coached += 1 }
  @player.add(placement.player)
  @expert.add(placement.expert)
}

pub type Game {
  pub readonly seed: u64,
  // The rounds before this one, or all of them once the season is over.
  pub readonly past: List<Placement> = [],
  pub round: Round,
  // The seasons before this one in which a family was housed, oldest first.
  earlier: List<Summary> = [],
  pub screen: GameScreen = GameScreen {},
}

pub fn Game.new(seed: u64) -> Game {
  claim result.seed == seed and result.housed().is_empty() and result.earlier.is_empty()

  Game { seed, round: deal(seed, 0) }
}

// Each round has its own generator, so a seed gives the same season however it's played.
fn deal(seed: u64, number: Size) -> Round {
  var casting = random.stream(seed, 0), rng = random.stream(seed, number + 1)
  arrivals = casting.sample(family.cast, weeks.size)
  Round.new(arrivals[number], weeks[number], edit rng)
}

pub fn Game.is_over(self) -> Bool { @past.size == weeks.size }

pub fn Game.is_last_round(self) -> Bool { @past.size == weeks.size - 1 }

// A season is under way from its first paid viewing until its end.
pub fn Game.is_under_way(self) -> Bool {
  // Before the end, it's under way whenever there's a fee or a booking to lose.
  claim if not result and not @is_over() {
    @round.search.known.fees() == 0 and @housed().is_empty()
  }

  claim if result {
    @past.size != weeks.size and @past.size + @round.search.known.viewings.size > 0
  }

  not @is_over() and (not @past.is_empty() or not @round.search.known.viewings.is_empty())
}

// Returns the family whose debrief is open, which isn't in `past` yet.
fn Game.just_housed(self) -> Placement? {
  if @is_over() { return none }
  debrief = try @round.debrief
  Placement {
    family_name: @round.guests.name,
    player: debrief.player.ledger,
    expert: debrief.expert.ledger,
    is_coached: @round.is_coached,
  }
}

// Moves on to the next family, or ends the season. It does nothing until this one is housed.
pub fn Game.advance(edit self) {
  claim @housed() == (old self).housed()
  claim @past == @housed()
  claim @seed == old @seed and @earlier == old @earlier

  placement = @just_housed() else return
  @past.push(placement)
  if not @is_over() { @round = deal(@seed, @past.size) }
}

// Starts a season with the next seed, and keeps the results so far.
pub fn Game.play_again(edit self) {
  // **Nothing lost, nothing twice.** The results stay as they were.
  claim @results() == (old self).results() and @earlier == @results()

  // The season is the one that starting the program with its seed would give.
  claim @seed == old @seed +% 1
  claim identical(self, Game { ..Game.new(@seed), earlier: @earlier })

  self = Game { ..Game.new(@seed +% 1), earlier: @results() }
}

// Sums up this season so far, for the title bar, the season's screen and the printed line.
pub fn Game.summary(self) -> Summary {
  // **Exact total.** Each family that's been housed counts once.
  claim result.seed == @seed and is_summary(result, @housed())

  var season = Summary { seed: @seed }
  for at, placement in @past {
    invariant season.seed == @seed and is_summary(season, @past[..at])

    season.add(placement)
  }

  if @just_housed() is some(placement) { season.add(placement) }
  season
}

// Returns every season of this run in which a family was housed, oldest first.
pub fn Game.results(self) -> List<Summary> {
  // This season comes last, and just once.
  claim @earlier.is_prefix_of(result)
  claim result.size == @earlier.size + if @housed().is_empty() { 0 } else { 1 }
  claim if not @housed().is_empty() { result.last() == @summary() }

  var seasons = copy @earlier
  if not @past.is_empty() or @just_housed() is not none { seasons.push(@summary()) }
  seasons
}

// Every family that's been housed, including one whose debrief is still open.
pub spec fn Game.housed(self) -> [Placement] {
  if @past.size == weeks.size { return @past }
  both = @round.debrief else return @past
  (player, expert) = (both.player.ledger, both.expert.ledger)
  @past
    + [Placement { family_name: @round.guests.name, player, expert, is_coached: @round.is_coached }]
}

spec fn is_summary(season: Summary, placements: [Placement]) -> Bool {
  season.families == placements.size
    and season.coached == placements.count(each => each.is_coached)
    and is_total(season.player, placements.map(each => each.player))
    and is_total(season.expert, placements.map(each => each.expert))
}

spec fn is_total(total: Ledger, parts: [Ledger]) -> Bool {
  total.par == parts.sum(part => part.par)
    and total.loss == parts.sum(part => part.loss)
    and total.too_soon == parts.sum(part => part.too_soon)
    and total.too_late == parts.sum(part => part.too_late)
    and total.score == parts.sum(part => part.score)
}
