# Reviews

## 2027-01-09, of fdc1c71

**No bug found.**

### What I tried
All of it was in the built game, on a terminal.

- 48 seasons on random seeds, with good and bad play, against a separate exact model that read only
  the screen. It agreed on par, the losses of 1,412 viewings and of each booking, Choosing, Stopping,
  the advice, the expert's moves, the ranks, the coached marks and the lines printed on quitting.
- The odds, on 12,000 houses. Poor, Fair and Great each came up as often as listed, within chance.
- 12,000 random keys, clicks and resizes. Nothing panicked or was cut short, and the last line printed
  had the title bar's amounts.
- Keys pressed twice, sent in one burst, pasted, or typed after quitting. Booking the worst of forty.
- The question and a small window over the search, both dialogs and the debrief. The help at sixty
  window sizes.
- Quitting by each key and by four signals. Ctrl-Z followed by `fg`, `bg` or `kill`. Bad seeds, and no
  terminal. Thirty seasons in one run, whose last line a fresh start with that seed gave again.

### For the owner to decide
Each is with `--seed 11` unless it says otherwise. None breaks a rule as it's written.

1. **The results can't be sent to a file or a pipe.** `tmp/main | cat` doesn't start, and says "there's
   no terminal to read keys from or to draw on", even at a terminal. So the lines can only be copied
   from the screen. Should `tmp/main >> scores.txt` work?
2. **The title bar's total has no coached mark,** as NOTES.md says. After Space, `t`, `v`, `b`, Enter,
   `n`, it shows "You $660", all of it coached, and nothing on that screen says so. Is that close
   enough to rule 12? The season's end and the printed line do say so.
3. **`q` in a small window can lose a fresh seed.** With no `--seed`: Space, `v`, make the window 79 by
   24, then `q`. It quits without asking, as it's meant to. With nobody housed it prints nothing, so
   those houses can't be played again.

### Small things
- In a debrief, press → for the expert's moves. Then press `?` and Esc, or make the window too small
  and large again. The highlight is back on your own moves.
- Space, `t`, `v`, `b`, Enter, `q`, `y` prints "With coaching for 1 of 1 families."
