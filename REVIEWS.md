# Reviews

## 2027-01-09, of fdc1c71

**No bug found.**

### What I tried
All of it was in the built game, on a terminal.

- 48 seasons on random seeds, with good and bad play, against a separate exact model that read only
  the screen. It agreed on par, the losses of 1,412 viewings and of each booking, Choosing, Stopping,
  the advice, the expert's moves, the ranks, the coached marks and the lines printed on quitting.
- The odds, on 12,000 houses. Poor, Fair and Great each came up as often as listed, within chance.
- 12,000 random keys, clicks and resizes. Nothing panicked or was cut short, and the last line printed
  had the title bar's amounts.
- Keys pressed twice, sent in one burst, pasted, or typed after quitting. Booking the worst of forty.
- The question and a small window over the search, both dialogs and the debrief. The help at sixty
  window sizes.
- Quitting by each key and by four signals. Ctrl-Z followed by `fg`, `bg` or `kill`. Bad seeds, and no
  terminal. Thirty seasons in one run, whose last line a fresh start with that seed gave again.

### For the owner to decide
Each is with `--seed 11` unless it says otherwise. None breaks a rule as it's written.

1. **The results can't be sent to a file or a pipe.** `tmp/main | cat` doesn't start, and says "there's
   no terminal to read keys from or to draw on", even at a terminal. So the lines can only be copied
   from the screen. Should `tmp/main >> scores.txt` work?
2. **The title bar's total has no coached mark,** as NOTES.md says. After Space, `t`, `v`, `b`, Enter,
   `n`, it shows "You $660", all of it coached, and nothing on that screen says so. Is that close
   enough to rule 12? The season's end and the printed line do say so.
3. **`q` in a small window can lose a fresh seed.** With no `--seed`: Space, `v`, make the window 79 by
   24, then `q`. It quits without asking, as it's meant to. With nobody housed it prints nothing, so
   those houses can't be played again.

### Small things
- In a debrief, press → for the expert's moves. Then press `?` and Esc, or make the window too small
  and large again. The highlight is back on your own moves.
- Space, `t`, `v`, `b`, Enter, `q`, `y` prints "With coaching for 1 of 1 families."

## 2027-01-09, of e9aac1e

**No bug found.**

### What I tried
The review above checked the figures and quitting. This one checked the list, the explanations and
the terminal, again in the built game.

- 40,000 random filters, orders, moves, clicks, tips, viewings and resizes over 84 seasons, against a
  separate model of the list. After each, the right houses were shown in the right order, and the
  highlight was in view, on the house that the panel described and that `v` then viewed.
- Every one of the player's moves in those 504 debriefs, about 7,300 explanations of all five kinds,
  word for word at 80 by 24. Cutoffs and gains were worked out separately, and losses were read from
  the move's row. None was wrong or cut short, and each debrief opened on the worst move.
- The mouse on headings, the scroll bar, the key line, the booking dialog and both debrief lists,
  with double clicks, drags and the wheel. No click paid a fee, booked or quit.
- Each control key, alone and with Alt, stray bytes, old-style mouse reports and a terminal's replies.
  Only Ctrl-C ended a season.
- `NO_COLOR`, the C locale, four other values of `TERM`, and windows from no size to 1,000 by 300.
- Ctrl-Z from a wrapper script, from `stet run`, with no shell to go back to, and with a resize before
  `fg`. Starting in the background, closing the terminal, and closed or redirected input and errors.
- Fifteen ways to write a seed. 78 seeds that are neighbors or differ by one power of two, whose 468
  catalogs were all different.
- 500 seasons in one run. It stayed at about 6 MB, and printed each season once, in order.

### For the owner to decide
The three questions above are still open.

4. **Esc is lost if another key arrives within 50 ms, and that can lead to a booking.** With
   `--seed 11`: Space, `v`, `b`, then Esc and ↓ 40 ms apart, then Enter. The two keys are read as Alt-↓,
   so the dialog stays open, and Enter books Alder Villa for a final $430. At 70 ms apart, the same
   keys view Anchor House. Few people type that fast, but a slow connection can deliver keys together.
   It's how terminals send Alt, which the game has no use for. Should they count as two keys?

### Small things
- With input from a pipe or a file, as in `echo v | tmp/main`, it says "can't use the terminal: the
  path or the operation is invalid", which doesn't say what to do.
- NOTES.md says that only quitting works in a window that's too small. Ctrl-Z works there too, even
  if the question was open. Nothing is lost by it.
