# Notes

## Rules that must always hold
1. A house's true quality is fixed before I start looking. Nothing that I do changes it.
2. The odds are honest: a house turns out each way exactly as often as its listing says.
3. My score is exactly the value of the house that I booked, minus the fees for the houses that I
   viewed. I never pay twice for one house.
4. Filters are free, and tell me nothing that I haven't paid to see.
5. The expert searches the same houses at the same fees, and never uses a fact that it hasn't paid
   to see.
6. Luck is never called judgment. A move is marked down only if another was better on what I knew
   at the time, and no way of searching beats the expert's on average.
7. Choosing and Stopping add up to Judgment exactly.
8. A house may not be booked unseen.
9. The coach knows only the listings and the viewings that I've paid for, and asking it costs
   nothing. It never views a house, books one or starts a season.
10. What the coach says a move would lose is exactly what the debrief charges if I make that move
    next.
11. A coached family or season is never shown as my own unaided work. The title bar's total and the
    season's printed line are marked exactly when they include a coached family, which they do from
    its booking.
12. In a window that's large enough, no single key but Ctrl-C ends a season that's under way. That's
    from its first paid viewing until the end-of-season screen is reached. Asking to quit and going
    back costs nothing, changes nothing, and tells me nothing about a house that I haven't viewed.
13. When I quit, every season in which I've housed a family is printed exactly once, with the seed
    that deals the houses that I played, and the two amounts that the title bar last showed for it.
    A file or pipe gets exactly those lines, and nothing else.
14. Esc and then another key do the same whether I type them slowly or they arrive together, apart
    from `[` and `O`. The other exception is a terminal's reply, which is ignored along with its Esc.
    That's Esc, then `]`, `P` or `_`, and at once a third key that spells the start of a reply, as a
    digit after `]` does.

## Other rules
- Any house that was viewed may be booked, even one that misses a need, and a score may be below zero.
- A listing's figures are already for this family. Each wish that a house meets adds $70 to what it
  would be worth with no surprises, and each need that it misses takes away a third.
- Fees are $10 to $70 for the first and last families, $15 to $100 for the second and fifth, and $30
  to $130 for the two in high season.
- Filters and the order start afresh for each family. `f` replaces all the filters, including `u`.
- While the booking dialog is open, Esc has to close it before `?` or a filter works.
- Par and each move's loss are rounded to whole dollars, and exactly 50 cents is rounded up. So a
  slip of under 50 cents counts as sound. Luck takes up the rounding.
- Judgment is called flawless at a loss of $0 a family, good up to $30, shaky up to $100 and poor
  beyond that. Luck is ordinary within $50 a family. The season's rank depends on judgment alone, with
  the same steps and one more at $200. A season that's over a limit by any amount counts as over it.
- "The rest comes from later viewings." goes by the figures that are shown: the loss from stopping too
  soon, in whole dollars, against what the expert's next viewing would add after its fee. If I also
  booked a worse house than my best, the debrief first says how much worse, since that isn't "the rest".
- Each new debrief opens on my worst move. After the help, the question or a window that was too small,
  the same move is highlighted and explained, and the arrows carry on from it. Its list may have
  scrolled, but the highlight is in view.
- A tip doesn't depend on the list's order, even in a tie. It stays until I view a new house or book.
- "Nothing is left to view." is an answer too, so it makes the family coached.
- The question that `q` asks works on every screen, and over the booking dialog and the advice. `y`
  quits with status 0, and Esc goes back to just where I was.
- The question takes only `y`, Esc and Ctrl-C, and the advice takes only `q`, Esc and Ctrl-C. No other
  key or click does anything there, not even Ctrl-Z.
- In a window that's too small, the game pauses, and only `q`, Ctrl-C and Ctrl-Z work, even if a dialog
  was open. If the question was, it comes back once the window is large enough.
- The largest seed is followed by 0.
- With just one family housed, a coached line ends "With coaching for 1 of 1 family."
- The lines are printed after a signal such as SIGTERM too, and a file gets them even if the terminal
  was closed. If they can't be written, the game says so on standard error, and its exit status is
  the same.
- With no terminal at all, the game says that there's none, and exits with 1, whatever its input is.
