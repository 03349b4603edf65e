# Notes

## Open questions
- **May a house be booked unseen?** SPEC.md doesn't say. Here it may not, and every family must be
  housed. With that rule the best possible search can be worked out exactly, so the expert is a true
  standard for the player's judgment and not just a good guesser.

## Rules that must always hold
1. A house's true quality is fixed before I start looking. Nothing that I do changes it.
2. The odds are honest: a house turns out each way exactly as often as its listing says.
3. My score is exactly the value of the house that I booked, minus the fees for the houses that I
   viewed. I never pay twice for one house.
4. Filters are free, and tell me nothing that I haven't paid to see.
5. The expert searches the same houses at the same fees, and never uses a fact that it hasn't paid
   to see.
6. Luck is never called judgment. A move is marked down only if another was better on what I knew
   at the time, and no way of searching beats the expert's on average.
