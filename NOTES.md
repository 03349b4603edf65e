# Notes

## Open questions
- Is it right to go on ignoring a terminal's replies? They begin with Esc and `]`, `P` or `_`, and read
  as keys, one such as "rgb:1a1a/…" would change filters and ask the coach. So Esc and any of those
  are two keys, as rule 16 says, but if a third arrives at once and spells the start of a reply, as a
  digit after `]` does, the Esc is ignored with them. No screen uses any of those three keys.

## Rules that must always hold
1. A house's true quality is fixed before I start looking. Nothing that I do changes it.
2. The odds are honest: a house turns out each way exactly as often as its listing says.
3. My score is exactly the value of the house that I booked, minus the fees for the houses that I
   viewed. I never pay twice for one house.
4. Filters are free, and tell me nothing that I haven't paid to see.
5. The expert searches the same houses at the same fees, and never uses a fact that it hasn't paid
   to see.
6. Luck is never called judgment. A move is marked down only if another was better on what I knew
   at the time, and no way of searching beats the expert's on average.
7. A house may not be booked unseen.
8. In a window that's large enough, no single key but Ctrl-C ends a season that's under way. That's
   from its first paid viewing until the end-of-season screen is reached.
9. Asking to quit and going back costs nothing, changes nothing, and tells me nothing about a house
   that I haven't viewed.
10. The coach knows only the listings and the viewings that I've paid for, and asking it costs
    nothing. It never views a house, books one or starts a season.
11. What the coach says a move would lose is exactly what the debrief charges if I make that move
    next.
12. A coached family or season is never shown as my own unaided work.
13. Choosing and Stopping add up to Judgment exactly.
14. When I quit, every season in which I've housed a family is printed exactly once.
15. A printed line's seed deals the houses that I played in that season, and its two amounts are the
    ones that the title bar last showed for it.
16. Esc and then another key do the same whether I type them slowly or they arrive together, apart
    from `[` and `O`.
17. The title bar's total is marked as coached exactly when it includes a coached family, and so
    exactly when that season's printed line would be.
18. A file or pipe gets exactly the result lines that the terminal would have been left with, and
    nothing else.

## Other rules
- Any house that was viewed may be booked, even one that misses a need. A booking is final, and a
  score may be below zero.
- A listing's figures are already for this family. Each wish that a house meets adds $70 to what it
  would be worth with no surprises, and each need that it misses takes away a third.
- At least six houses in each catalog meet all of the family's needs.
- Fees are $10 to $70 for the first and last families, $15 to $100 for the second and fifth, and $30
  to $130 for the two in high season.
- The expert views houses in order of their cutoffs, highest first, and takes the earlier one in the
  catalog in a tie. It doesn't pay for a viewing that would only break even.
- Par and each move's loss are rounded to whole dollars, and exactly 50 cents is rounded up. So a
  slip of under 50 cents counts as sound. Luck takes up the rounding, so that the three always add up
  to the score.
- Judgment is called flawless at a loss of $0 a family, good up to $30, shaky up to $100 and poor
  beyond that. Luck is ordinary within $50 a family. The season's rank depends on judgment alone, with
  the same steps and one more at $200. A season that's over a limit by any amount counts as over it.
- "The rest comes from later viewings." goes by the figures that are shown: the loss from stopping too
  soon, in whole dollars, against what the expert's next viewing would add after its fee. If I also
  booked a worse house than my best, the debrief first says how much worse, since that isn't "the rest".
- A tie for the tip goes to the earlier house in the catalog, whatever the list's order. The tip stays
  if I move the highlight, change a filter, open a dialog or press `v` on a house that I've seen.
- "Nothing is left to view." is an answer too, so it makes the family coached.
- The totals in the season's table include coached families, and that row still says "You". The title
  bar, the families' rows and the rank's line carry the mark.
- While the advice is open, only Esc, `q` and Ctrl-C do anything, not even Ctrl-Z.
- Filters and the order start afresh for each family. `f` replaces all the filters, including `u`.
- Each new debrief opens on my worst move. After the help, the question or a window that was too small,
  the same move is highlighted and explained, and the arrows carry on from it. Its list may have
  scrolled, but the highlight is in view.
- While the booking dialog is open, Esc has to close it before `?` or a filter works.
- While a season is under way, `q` asks first, on every screen, in the booking dialog and in the
  advice. The question shows the season's whole seed. `y` quits with status 0, Esc goes back to just
  where I was, and no other key or click but Ctrl-C does anything, not even Ctrl-Z. At any other time
  `q` quits at once.
- Another season uses the next seed, and the largest seed is followed by 0.
- In a window that's too small, the game pauses, and only quitting and Ctrl-Z work, even if a dialog
  was open. There `q` quits at once, and prints nothing if nobody is housed. If the question was open,
  `y` and Esc do nothing until the window is large enough to show it again.
- If a family that I housed was coached, the printed line ends "My rank, with coaching for 2 of 6
  families: tourist.", or with fewer than six housed, "With coaching for 1 of 2 families." With just
  one housed, it's "With coaching for 1 of 1 family."
- A family that I'm still searching for doesn't mark the title bar or a printed line as coached,
  since it counts for nothing there.
- The lines are printed after a signal such as SIGTERM too, and a file gets them even if the terminal
  was closed. If they can't be written, the game says so on standard error, and its exit status is
  the same.
- With no terminal at all, the game says that there's none, and exits with 1, whatever its input is.
