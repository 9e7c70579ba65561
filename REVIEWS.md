# Reviews

## 2027-01-08, at 6b513d6
No bug found.

### What was tried
All of it was on the built program, through a terminal.
- Played valleys 0 to 116, 777, 99999 and 4294967295 to a report and beyond, about 89,000 keys in
  all, beside a separate model that read each valley off the screen. They agreed on the map's digits
  in each season visited, the verdicts, the title bar, the notebook, the `c`, `m` and `d` maps, each
  survey's advice and message, and the endings. No valley took over 0.2 s to open.
- Repeated landings, questions and agreements, changed years, recalled rows over either guess, keys
  typed into a question, dialogs opened while a history played, and new valleys.
- 24,000 random keys, pasted text, invalid UTF-8, control keys, terminals from 1 by 1 to 301 by 101
  with a question open, no color, no terminal, and valley numbers that are odd or out of range.

### For the owner to decide
The owner has since settled both, and NOTES.md has the rules.
1. **The way puzzles are dealt can give the source away.** In valley 12, D3 in 2019, C4 in 2019 and
   D4 in 2020 all fit. The first survey, J4, is 3 years old, and a landing in 2019 is always dealt
   one of 4 or 5 years. A player who knows that can report D4 in 2020 and win with no survey. It
   never makes her lose, but it spoils the choice that the surveys are for.
2. **A survey's advice isn't always the one number that the ticket asked for.** In valley 777, `s` at
   X6 says "It will rule out 1 or 2 of the 3 histories that fit.", and `y` rules out 1. I'd keep
   this, since the exact number would tell her about the source for free.

### What's called proved
These slips were made together in a scratch copy, and every claim was still proved. None is in the
program. README.md now says that the proofs leave them out.
- The side panel and the question's dialog each surveyed a copy of the game, and showed what it
  found. README.md had said that the limits in package.stet keep drawing code from calling for a
  survey, and a comment there still does. The side panel did it by `surveys_bear_out_the_advice`,
  and the dialog by `App.carry_out`.
- The notebook's order, and the counts below the `m` map, went by the six opening surveys alone.
- The question about a survey left one fitting history out of its numbers.
- `[` couldn't reach 2019, so a valley that needs that year couldn't be won.

## 2027-01-08, at 0709159
No bug found. This review looked where the one above didn't, whose two questions still stand.

### What was tried
Apart from the first item, all of it was on the built program, through a terminal.
- Dealt valleys 1 to 21,000 from a scratch caller, since dealing isn't proved to finish. The slowest
  took 54 ms, and no two puzzles were the same.
- Reported each of the 48 fitting landings in seven odd valleys among those. In 73, 2294 and 20550,
  ten or more landings fit, and the four that share the truth's row all win, across two years. In
  355, 2222, 3709 and 14346, one square fits in two years that leave different valleys.
- Stepped through 25 histories, and compared 2,399 "Seed can come here from" lines, and the `*` and
  `+` marks, with the patches that really appeared.
- Paged through six notebooks with all 576 landings and all nine surveys. The rows were in order,
  and their names and "and 18 more" counts added up to 576.
- Ctrl-Z, `bg`, a resize and `fg` with a question open, and Ctrl-Z with no shell. SIGHUP, SIGINT,
  SIGQUIT and SIGTERM while playing, asking and dealing. Closing the terminal during a playback.
- Other terminals' arrow, keypad and function keys, modified keys, mouse, focus and color reports,
  Esc with another key close behind it, and TERM as linux, vt100, dumb and empty.
- Playback with a key held, and after a pause, the notebook, a small terminal or SIGSTOP.
- 300 new valleys in one sitting, which stayed under 6 MB. An idle game used no CPU.

### Seen, but not bugs
- The landing's `@` covers a `*`. In valley 8101, land M9 in 2020, step once and go to Q10. The line
  below names M9 and M12, but only M12 has the mark.
- A history goes on playing behind the help, though it waits for the notebook.
- If a slow link delivers an arrow's Esc over 50 ms before its `[A`, the game reads `[`, and moves
  the guess back a year. `]` puts it right. That wait is the terminal library's.
