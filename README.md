# One More Viewing

A terminal game of narrowing vacation rentals and paying to inspect them, where the skill lies in
knowing when to stop looking.

Six families arrive in a season, and each gets a catalog of forty houses. A listing shows what the
house would be worth to them if it's poor, fair or great, and the odds of each. Pay its fee and you
find out. You score the value of the house that you book, less all the fees. Then an expert's search
of the same houses is set beside yours, each move is explained, and your score is split in three:

- **Par** is what the best play scores on that catalog, on average.
- **Judgment** is what your moves lost on average, given what you knew when you made them.
- **Luck** is the rest.

Judgment is shown as two columns, which add up to it:

- **Stopping** is what a viewing lost when the best move was to book (too late), and what booking your
  best house would have lost at the time that you booked (too soon).
- **Choosing** is the rest: trying the wrong house, or booking a worse one than your best.

The end of a season says which of the two to work on. Stopping too soon can lose more than the next
viewing would add after its fee, since you give up the viewings after it too. The game then says
"The rest comes from later viewings."

## Playing

    stet build
    tmp/main              # a new season
    tmp/main --seed 4821  # the same houses every time, to replay or to share

It needs a terminal of at least 80 columns by 24 rows, and saves nothing.

| Key | What it does |
|-|-|
| Space | Leaves the rules, which are the first screen. `?` brings them back. |
| ↑ ↓ | Chooses a house, or after a booking, a move to have explained |
| `v` or Enter | Pays to view the house |
| `b` | Books one of the houses that you've viewed |
| `r` `d` `l` `p` `s` `w` | Filters for room for the party, dogs, level access, a pool, a sea view, Wi-Fi |
| `u` | Hides the unseen houses that can't beat your best |
| `f`, `c`, `o` | Filters for the family's needs, clears the filters, changes the order |
| `t`, `a` | Asks the coach for a tip, or for advice |
| ← → | Switches between your moves and the expert's |
| `n`, `p` | Goes on to the next family, plays another season |
| `q` | Quits. If a season is under way it asks first: `y` quits, and Esc goes back |

A season is under way from its first paid viewing until the end-of-season screen. The question shows
its seed, so that you can play the same houses again. In a window that's too small, `q` quits without
asking, and Ctrl-C always does.

Esc and the key after it are two keys, however close together they come. That has two limits:

- Where a terminal sends Alt and a key as Esc and that key, they count as those two.
- Esc followed at once by `[` or `O` may begin a key such as an arrow, since that's how those are sent.

A terminal's own replies, which begin with something like Esc, `]` and a digit, aren't read as keys.

## Your results

When you quit, by `q`, `y` or Ctrl-C, a line of plain text is left on the terminal for each season of
this run in which you've housed a family, oldest first:

    Seed 11, 6 of 6 families: me $1,150, the expert $6,010. My rank: tourist.
    Seed 12, 6 of 6 families: me $2,700, the expert $4,910. My rank: tourist.
    Seed 13, 1 of 6 families: me $55, the expert $965.

The amounts are the title bar's, and there's a rank once all six families are housed. A family counts
as soon as you've booked. One that you're still searching for doesn't, and nor do its fees. If you've
housed nobody, nothing is printed.

If a family that you housed was coached, the line says so. It ends "My rank, with coaching for 2 of 6
families: tourist.", or if there's no rank, "With coaching for 1 of 2 families."

To keep your results, send them to a file or a pipe:

    tmp/main >> scores.txt
    tmp/main | tee -a scores.txt  # to see them too

The game plays on the terminal as usual, and just those lines go to the file or pipe, however you
quit. Keys must come from the terminal, so if the input is a pipe or a file, it says so and exits
with status 1.

## The coach

A house's *cutoff* is the amount in hand at which viewing it just breaks even. The coach works that
out for you on the search screen. It's free, and knows only the listings and your own viewings.

- `t` highlights the unseen house with the highest cutoff, even if it isn't worth its fee, so the
  stopping is still up to you. If your filters hide that house, they're cleared.
- `a` gives the best move among all forty houses, and what you'd lose by viewing the highlighted house
  or by booking your best one now. Esc goes back.

Once either key has answered, that family is marked "coached" on its search screen, in its debrief and
in the season's table, and your rank says how many families were. From its booking to the end of the
season, the title bar says "Coached" in place of "You". Nothing is scored differently.

## What's proved

The proofs are about the rules behind the screens. For every rule below, these are only tested:

- That each key does what it should to the highlighted house, and that the screens and the printed
  lines show the right figures, words and marks, and nothing more.
- That each family is dealt its own houses from the season's seed, and that nothing replaces a search
  or a season that's under way.
- That the game never crashes or hangs.

These are proved:

- **Fixed quality.** Viewing and booking never change a house's quality or its listing, and never
  undo a viewing. A viewing shows the truth.
- **Honest odds.** A house is decided by one roll and its own listing's odds. Of the hundred possible
  rolls, each outcome gets exactly as many as those odds say. That the rolls are fair is only tested.
- **The house you ask for.** Viewing a house charges for that house and no other. Booking one that
  was viewed books that house, costs nothing and is final.
- **Exact score.** Your score for a family is exactly the booked house's true value minus the fees of
  the houses that you viewed, and no house is charged twice. The debrief has that score. The season's
  totals count each housed family once, for you and for the expert.
- **No hints.** A new search has nothing viewed, no filter on and no house picked out for you. The
  expert's search isn't there to be shown until you've booked.
- **No peeking.** The expert searches the same houses from scratch, and each of its moves is decided
  by the listings and the viewings that it has paid for by then, and nothing else.
- **The expert's rule.** A cutoff is exactly the amount in hand at which a viewing breaks even. The
  expert views the unseen house with the highest cutoff, and the earlier in the catalog in a tie.
  After its first viewing, it goes on for just as long as some viewing is expected to gain more than
  its fee. Then it books the best house that it saw.
- **No hindsight.** Par depends only on the listings. A move's loss depends only on the listings, the
  move and the viewings before it. Par, judgment and luck add up to the score. That par and the losses
  are the right amounts is only tested.
- **Choosing and Stopping** add up to judgment. A viewing's loss counts as stopping too late if the
  expert would have booked, and otherwise not as stopping at all. A booking's loss counts as stopping
  too soon, apart from how far its house falls short of the best one seen. That the Stopping column is
  too soon plus too late is only tested.
- **A free coach.** Asking for a tip or advice views nothing and books nothing. The answer is worked
  out from the listings, your viewings and the highlight, and nothing else. A tip is the house that's
  next in the expert's order, and the advice's best move is the one that the expert would make.
- **No surprises.** The debrief charges each viewing, and a booking of your best house, exactly what
  the advice would have said just before that move.
- **Coached stays coached.** A new search is uncoached. Asking the coach marks the family, and viewing
  or booking never changes the mark, which goes with it into the season's record.
- **The catalog** has forty houses, with fees in their week's range, and at least six that miss none
  of the family's needs. The ranges themselves, and how missed needs are counted, are only tested.
- **Asking first.** Once a fee has been paid or a family housed, and until the season is over, a
  request to quit opens the question. At any other time it quits. That `q` makes that request on each
  screen is only tested. Ctrl-C skips the question, and so does `q` in a window that's too small.
- **Results.** The results hold the earlier seasons, and then this one, once, if a family has been
  housed in it. Its entry has its seed, its totals, and how many families were housed and coached.
  Starting another season leaves the results as they were, and deals the first family just as starting
  the game with the next seed would. That the other five match too is only tested.

## What's only tested

- That no way of searching beats the expert on average, and that par, judgment and luck are right.
  On up to five houses, they're compared with a slow player that tries every possible search. On
  forty, par and each loss are compared with a separate planner, which no other next viewing beats.
- That the rolls are fair. In 200 real seasons, houses turn out as their odds say, whatever their
  position, fee or description. In 30, no house's result goes with that of another in its catalog,
  or with the one in its place in the next twelve catalogs.
- That filters are free, and that no key or click changes a house or undoes a move.
- That in a window that's large enough, no single key but Ctrl-C ends a season that's under way. That
  the question takes only `y`, Esc and Ctrl-C, shows the right seed, and changes nothing if you go back.
- That on every screen, Esc and another key do the same together as they do slowly.
- That the debrief keeps your place through the help, the question and a window that's too small.
- That before a booking no screen gives away an unseen house, including the help, the booking dialog,
  the coach and the question. Games are replayed in worlds where every unseen house is different.
- That the advice takes only Esc, `q` and Ctrl-C, and that Esc goes back to just where you were.
- The figures on the screens: the table, the house panel, the booking dialog, the advice, the debrief
  and its explanations, the title bar, and the season's totals, verdict, rank and what to work on.
- That the results are printed once the terminal is back to normal, however you quit, and not when you
  suspend the game or go back. That each line is whole, has the title bar's amounts and marks coaching.
- That a file or pipe gets just those lines, however you quit, and that redirected input is refused.
- That the title bar says "Coached" exactly when the season's line would mention coaching, and is whole
  at 80 columns.
- When the advice and the debrief mention later viewings.
- The smaller rules in NOTES.md, apart from what's proved above.
- That the catalogs reward judgment. Ignoring the fees, and viewing by best average or by best case
  until a house is great, loses over $100 a family, as does stopping after one such viewing or three.
- Two whole seasons in the built program, with every house viewed. In one, the coach is asked before
  every viewing. Both lines are left whole in a window of 40 by 10.

## What's checked as it runs

- That a listing's odds add up to 100%, that its values are in order, and that amounts are in range.
- That no move's loss is below zero, so that neither Choosing nor Stopping is ever a gain.

Wherever the compiler can't prove one of those, the program checks it every time, and reports an error
rather than show a figure that breaks it.
