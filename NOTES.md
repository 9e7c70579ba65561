# Notes

## Open questions about the spec
None.

## Rules that must always hold
1. A survey never lies. It gives the true age of the patch in whole years, or says the square is bare.
2. My guesses spread by the very rules that the true history did, so the truth fits every survey.
3. I win just when my report reproduces today's valley: every square has a patch of the same age, or
   is equally bare. Another landing than the true one can do that, since a high flood can erase the
   difference between two.
4. I get three new surveys and one report, and no more. All else is free, however often I do it:
   trying a guess, using the notebook and its maps, having a survey refused, or asking about one and
   backing out.
5. The weed never appears from nowhere, never grows in the river or a wood, and only a high flood
   removes it.
6. Every valley can be won without luck: the surveys that I have are enough to tell apart the
   histories that fit.
7. Until I've reported, the screen gives nothing away about the truth beyond the surveys. The
   notebook and its maps tell me only what my own guesses, the surveys and the title bar could. No
   part of the screen, with any map or box showing, can try a survey or a report on a copy of the
   game.
8. The notebook has every landing that I've tried and no other, judged by the surveys as they now
   stand. When it says that I've found all that fit, one of those rows would win.
9. What the question tells me about a survey is never contradicted by the message that follows it.
10. Knowing how valleys are dealt never lets me rule out a history that the title bar counts. Each
    could have been dealt as the truth, with the same six surveys.

## Other rules
The game's help (src/help.stet) gives the rules of spread and the keys.
- A valley opens, with no wait that a player would notice, on six surveys that three or four
  histories fit. Each of those, like the truth, has 150 to 255 patches, and at least one landing
  whose year goes with the first survey: 2019 for 5 years, 2019 or 2020 for 4, and 2020 to 2022
  for 3.
- The weed lands in the winter that closes a year from 2019 to 2022, on a bank or a meadow. Today is
  the last day of 2026.
- In every season, a digit on the map is the age that the patch will have today if it lasts, so that
  it can be read against the surveys. If a flood will tear out the patch at the cursor, the line
  below the map says "won't last" in place of its age.
- The map has no `*` in winter, when seed only comes from the neighbors, and no `+` today. A survey
  covers any other mark on its square. The landing's `@` covers a `*`, and the line below the map
  still names that square.
- If a report loses but has the right square, the ending says that it's the year that's wrong.
- A survey stays `?` until the guess has a patch there that lasts to today, or the year in which the
  surveyed patch took root is over. A square that's bare in both is settled today.
- The title bar counts the histories that still fit. Landings that leave the same valley count once.
- A survey of the river, a wood or a square that's already surveyed is refused.
- Surveying, reporting and leaving an unfinished search are asked about first, and only `y` agrees.
  Ctrl-C leaves at once.
- A history that's playing waits while the help, a question or the notebook is open, and then carries
  on from the same season, even if a survey was made. One that's paused stays paused. Asking to
  report goes to today, and so ends it.
- On a terminal that's smaller than 80 by 24, the game only asks for more room. It takes none of its
  keys, and carries on where it was once the terminal has grown.
- After the report, the two guesses become the report and the truth. They can be played and
  compared, but not moved.
- A valley's number is from 0 to 4294967295. Anything else exits with 2.

### The question about a survey
- After the surveys left, it says "It will rule out 2 of the 3 histories that fit.", with "none" for
  0. If the number depends on what's found, it gives each that's possible, smallest first, as in "It
  will rule out 1 or 3 of the 4 histories that fit." The true number would hint at the source for
  free, and keeping that hidden comes first.
- With one history left, it says "Only one history fits, so there's nothing left to rule out."
- It counts histories as the title bar does, whatever the notebook, guess, season or map.
- It's only advice. A survey that rules out nothing can be made, and costs one.
- It fits 80 by 24, and opens with no wait that a player would notice.

### The notebook
- Each landing that's made in either guess, by Enter, `[` or `]`, is noted once, without limit. A
  refused one isn't, and a new valley starts empty.
- Landings that leave the same valley today share a row, which is named for the first tried. It
  names the others while there's room, and counts the rest.
- A row has today's ✓ or ✗ for each survey, in any season, and how many agree. Rows that agree with
  more come first, and ties go to the first tried.
- The heading gives the rows that fit every survey, the title bar's count and the landings tried. An
  empty notebook says how to add to it, and Enter does nothing there.
- It opens on the top row. Up, down, `k` and `j` move a row, Page Up and Page Down a screenful, and
  the ends don't wrap. No other game key acts.
- Enter closes it, and makes the row's landing the current guess, with its year, the cursor on it
  and the map at today. The other guess stays. Esc or `b` closes it and changes nothing.
- `m` shows, on each tried square, the most surveys that one of its tried years agrees with. The
  lines below give each tried year at the cursor, with its count.
- `d` takes the rows that fit every survey, and is refused with fewer than two. Each square where
  they disagree shows how many answers they give, with `!` if no two give the same. The lines below
  give each one's answer at the cursor, and how many fitting histories remain unfound.
- Both maps show today, over the ground alone. Only one of `c`, `m` and `d` shows at a time. It ends
  at its own key, or when the player lands, steps or plays. Going to a season by `t` or a digit
  ends it too, as does asking to report. A survey only ends `d`, if fewer than two rows still fit.
- After the report, the notebook and both maps can be read, but nothing is added, not even the
  truth. Enter on a row closes the notebook, and is refused as a landing is.
