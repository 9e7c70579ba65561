# Notes

## Open questions about the spec
None.

## Rules that must always hold
1. A survey never lies. It gives the true age of the patch in whole years, or says the square is bare.
2. My guesses spread by the very rules that the true history did, so the truth fits every survey.
3. I win just when my report reproduces today's valley: every square has a patch of the same age, or
   is equally bare. Another landing than the true one can do that, since a high flood can erase the
   difference between two.
4. I get three new surveys and one report, and no more. All else is free, however often I do it:
   trying a guess, using the notebook and its maps, having a survey refused, or asking about one and
   backing out.
5. The weed never appears from nowhere, never grows in the river or a wood, and only a high flood
   removes it.
6. Every valley can be won without luck: the surveys that I have are enough to tell apart the
   histories that fit.
7. Until I've reported, the screen gives nothing away about the truth beyond the surveys. The
   notebook and its maps tell me only what my own guesses, the surveys and the title bar could. No
   part of the screen, with any map or box showing, can try a survey or a report on a copy of the
   game.
8. The notebook has every landing that I've tried and no other, judged by the surveys as they now
   stand. When it says that I've found all that fit, one of those rows would win.
9. What the question tells me about a survey is never contradicted by the message that follows it.
10. Knowing how valleys are dealt never lets me rule out a history that the title bar counts. Each
    could have been dealt as the truth, with the same six surveys.

## Other rules
The game's help (src/help.stet) gives the rules of spread and the keys.
- A valley opens with no wait that a player would notice.
- A valley's number is from 0 to 4294967295. Anything else exits with 2.
- The landing years that go with the first survey are 2019 for an age of 5 years, 2019 or 2020 for
  4, and 2020 to 2022 for 3.
- The weed lands in the winter that closes a year from 2019 to 2022, on a bank or a meadow.
- In every season, a digit on the map is the age that the patch will have today if it lasts, so that
  it can be read against the surveys. If a flood will tear out the patch at the cursor, the line
  below the map says "won't last" in place of its age.
- The map has no `*` in winter, when seed only comes from the neighbors, and no `+` today. A survey
  covers any other mark on its square. The landing's `@` covers a `*`, and the line below the map
  still names that square.
- A survey stays `?` until the guess has a patch there that lasts to today, or the year in which the
  surveyed patch took root is over. A square that's bare in both is settled today.
- Surveying, reporting and leaving an unfinished search are asked about first. Ctrl-C leaves at once.
- A history that waited behind a box carries on from the same season, even if a survey was made. One
  that's paused stays paused. Asking to report goes to today, and so ends it.
- On a terminal that's too small, the game only asks for more room. It takes none of its keys, and
  carries on where it was once the terminal has grown.
- If a report loses but has the right square, the ending says that it's the year that's wrong.
- After the report, the two guesses become the report and the truth. They can be played and
  compared, but not moved.

### Asking for a survey
- A survey of the river, a wood or a square that's already surveyed is refused, as is any after the
  report. Any other is allowed while one is left.
- The question gives the surveys left, and then the numbers that it might rule out, smallest first,
  with "none" for 0. It never picks the true one, which would hint at the source for free.
- With one history left, it says "Only one history fits, so there's nothing left to rule out."
- It counts histories as the title bar does, whatever the notebook, guess, season or map.
- It's only advice. A survey that rules out nothing can be made, and costs one.

### The notebook
- A landing is noted whether it's made by Enter, `[` or `]`, in either guess, without limit. A new
  valley starts empty.
- A row is named for the first of its landings that was tried. It names the others while there's
  room, and counts the rest. Its ✓ and ✗ are today's, in any season.
- An empty notebook says how to add to it, and Enter does nothing there.
- It opens on the top row. Up, down, `k` and `j` move a row, Page Up and Page Down a screenful, and
  the ends don't wrap. Esc or `b` closes it and changes nothing. No other game key but Enter acts.
- A row that's made the guess by Enter brings its year, with the cursor on it and the map at today.
  The other guess stays.
- On each tried square, `m` shows the best of its tried years. The lines below give each tried year
  at the cursor, with its count.
- `d` marks only the squares where the rows that fit disagree. The lines below give each one's answer
  at the cursor, and how many fitting histories remain unfound.
- Both maps show today, over the ground alone. Only one of `c`, `m` and `d` shows at a time. It ends
  at its own key, or when the player lands, steps or plays. Going to a season by `t` or a digit
  ends it too, as does asking to report. A survey only ends `d`, if fewer than two rows still fit.
- After the report, the notebook and both maps can still be read. Enter on a row closes the
  notebook, and is refused as a landing is.
