# One More Viewing

One More Viewing is a terminal game about knowing when to stop looking. You manage vacation rentals,
and have to find a house for each of the six families that arrive in a season.

Each family gets a catalog of forty houses. A listing shows what the house would be worth to them if
it's poor, fair or great, and the odds of each. If you pay its fee, you find out which it is. You score
the value of the house that you book, less all the fees. Then an expert searches the same houses, and
the game shows how much of your score was judgment and how much was luck.

## Your first family

You need a terminal of at least 80 columns by 24 rows. Build the game and start it:

    stet build
    tmp/main --seed 11

1. Press Space to leave the rules.
2. Press `v` to view Alder Villa for $30. It turns out to be worth $460.
3. Press ↓ and then `v` to view Anchor House for $10. It's worth $670.
4. Press `b` and then Enter to book the better of the two. You score $670 less $40 in fees.
5. The debrief now sets your search beside the expert's. Use the arrows to have each move explained.
6. Press `q` and then `y` to quit.

The game leaves this line on the terminal:

    Seed 11, 1 of 6 families: me $630, the expert $1,305.

To play on, press `n` in place of step 6. A seed always deals the same houses, so you can replay a
season or share it. Without `--seed`, you get a new one. The game saves nothing.

## The keys

| Key | What it does |
|-|-|
| Space | Leaves the rules, which are the first screen. `?` brings them back. |
| ↑ ↓ | Chooses a house, or after a booking, a move to have explained |
| `v` or Enter | Pays to view the house |
| `b` | Books one of the houses that you've viewed |
| `r` `d` `l` `p` `s` `w` | Filters for room for the party, dogs, level access, a pool, a sea view, Wi-Fi |
| `u` | Hides the unseen houses that can't beat your best |
| `f`, `c`, `o` | Filters for the family's needs, clears the filters, changes the order |
| `t`, `a` | Asks the coach for a tip, or for advice |
| ← → | Switches between your moves and the expert's |
| `n`, `p` | Goes on to the next family, plays another season with the next seed |
| `q` | Quits. If a season is under way it asks first: `y` quits, and Esc goes back |

A season is under way from its first paid viewing until the end-of-season screen. The question shows
its whole seed, so that you can play the same houses again. In a window that's too small, `q` quits
without asking, and Ctrl-C always does.

Esc and the key after it are two keys, even if they come together, so Alt and a key may count as those
two. The exceptions are keys such as the arrows, which are sent as Esc and then `[` or `O`, and a
terminal's own replies, which are ignored.

## Judgment and luck

The debrief splits your score in three:

- **Par** is what the best play scores on that catalog, on average.
- **Judgment** is what your moves lost on average, given what you knew when you made them.
- **Luck** is the rest.

Judgment is shown as two columns, and the end of a season says which of them to work on:

- **Stopping** is what a viewing lost when the best move was to book (too late), and what booking your
  best house would have lost at the time that you booked (too soon). Stopping too soon can lose more
  than the next viewing would add after its fee, since you give up the viewings after it too.
- **Choosing** is the rest, which comes from trying the wrong house or booking a worse one than your
  best.

## The coach

A house's *cutoff* is the amount in hand at which viewing it just breaks even. The coach works that
out for you on the search screen. It's free, and knows only the listings and your own viewings.

- `t` highlights the unseen house with the highest cutoff, even if it isn't worth its fee, so the
  stopping is still up to you. If your filters hide that house, they're cleared.
- `a` gives the best move among all forty houses, and what you'd lose by viewing the highlighted house
  or by booking your best one now. Esc goes back.

Once either key has answered, that family is marked "coached" on its search screen, in its debrief and
in the season's table, and your rank says how many families were. From its booking to the end of the
season, the title bar says "Coached" in place of "You". It's scored and counted like any other family.

## Your results

When you quit, the game leaves a line for each season of this run in which you've housed a family,
oldest first. A family counts as soon as you've booked, so one that you're still searching for doesn't,
and nor do its fees. There's a rank once all six are housed. For example, start `tmp/main --seed 11`,
press Space, then `v`, `b`, Enter and `n` for each of the six families, and then `q`. That leaves:

    Seed 11, 6 of 6 families: me $1,150, the expert $6,010. My rank: tourist.

If a family that you housed was coached, the line ends like "My rank, with coaching for 2 of 6
families: tourist.", or if there's no rank, "With coaching for 1 of 2 families."

To keep your results, send them to a file or a pipe, as in `tmp/main >> scores.txt`. The game plays on
the terminal as usual, and just those lines go to the file. Keys must come from the terminal, so if the
input is a pipe or a file, the game says so and exits with status 1.

## What's proved

The compiler proves these rules for every game. They're about the code behind the screens.

- **The houses are fixed.** Viewing and booking never change a house or undo a viewing, and a viewing
  shows the truth.
- **The odds are honest.** A house is decided by one roll, and each outcome gets exactly as many of the
  hundred possible rolls as its listing says.
- **The score is exact.** It's the booked house's true value, less one fee for each house that you
  viewed. A booking is free and final. The season's totals count each housed family once.
- **There are no hints.** A new search has nothing viewed, filtered or picked out, and the expert's
  search doesn't exist until you've booked.
- **The expert doesn't peek.** It searches the same houses, knowing only the listings and its own
  viewings. It views the unseen house with the highest cutoff, and the earlier one in a tie. After its
  first viewing, it goes on just while some viewing is expected to gain more than its fee. Then it
  books the best house that it saw.
- **There's no hindsight.** Par depends only on the listings, and a move's loss only on the move and
  what you knew before it. Par, judgment and luck add up to the score, and Choosing and Stopping add up
  to judgment.
- **The coach is free and consistent.** It views nothing, books nothing and sees no unseen house. Its
  tip and its best move follow the expert's rule. The debrief charges a viewing, or a booking of your
  best house, just what the advice would have said. A family that was coached stays marked.
- **Each catalog has forty houses,** and at least six of them miss none of the family's needs.
- **A request to quit asks first** while a season is under way, and otherwise quits. Ctrl-C doesn't make
  that request, and nor does `q` in a window that's too small.
- **No result is lost or repeated.** The results hold each season with a family housed once, with its
  seed and its totals, and starting another season leaves them as they were.

## What's only tested

- **The screens and the keys** are only tested, and so is all of the wording. That covers what each key
  and click does, including `q` and Esc, and the figures, marks, verdicts and ranks that are shown. To
  check that no screen gives a house away, games are replayed with every unseen house changed.
- **The printed lines** are tested for each way of quitting, on a terminal and in a pipe.
- **The amounts** of par, each loss, Choosing and Stopping are tested, and so is that no way of
  searching beats the expert on average. They're compared with a slow player that tries every search of
  up to five houses, and with a separate planner on forty.
- **The dealing** is tested. That covers whether the rolls are fair and independent, which houses a seed
  gives each family, the fees' ranges, how missed needs are counted, and that careless habits lose money.
- **That the game never crashes or hangs** is tested with random keys and clicks, and with two whole
  seasons in the built program. So is that nothing replaces a search or a season that's under way.
- **Anything else in NOTES.md** that isn't proved above is only tested too.

The program also checks as it runs that a listing's odds add up to 100%, that its values are in order
and in range, and that no move's loss is below zero. It reports an error rather than show a figure that
breaks one of those.
