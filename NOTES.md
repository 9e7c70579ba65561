# Notes

## Open questions about the spec
- **Does "reproduces the entire present-day valley" include ages?** We take it that it does. A guess
  wins when every square has the same patch, of the same age, or is equally bare.
- **How can any guess but the true one win?** It couldn't if patches never died, since the landing
  would always be the oldest. So a high flood tears out the patches on the banks, and can erase the
  difference between two landings.
- **How does a game end?** The spec doesn't say. The player gets one report, since with unlimited
  tries she'd never need a survey. Trying guesses is free.
- **May the way that valleys are dealt hint at the source?** We take it that rule 7 allows that. The
  first survey is of a patch that's two or three years younger than the landing, or else three years
  old, to keep the trail short. And the true valley always has 150 to 255 patches, though the title
  bar counts histories of any size. A player who knows both can drop a history that fits in 2,035 of
  valleys 1 to 5,000, and needs no survey at all in 368, such as valley 12. The dealer could pass
  over such puzzles, but that would change about two in five of the numbered valleys.

## Rules that must always hold
1. A survey never lies. It gives the true age of the patch in whole years, or says the square is bare.
2. My guesses spread by the very rules that the true history did, so the truth fits every survey.
3. If my report reproduces today's valley I win, even from another landing. Otherwise I don't.
4. I get three new surveys and no more, and I'm never charged for one that's refused.
5. The weed never appears from nowhere, never grows in the river or a wood, and only a high flood
   removes it.
6. Every valley can be won without luck: the surveys that I have are enough to tell apart the
   histories that fit.
7. The screen gives nothing away about the truth, beyond the surveys, until I've reported.

## Other rules
The game's help (src/help.stet) gives the rules of spread and the keys.
- The weed lands in the winter that closes a year from 2019 to 2022, on a bank or a meadow. Today is
  the last day of 2026.
- In every season, a digit on the map is the age that the patch will have today if it lasts, so that
  it can be read against the surveys. If a flood will tear out the patch at the cursor, the line
  below the map says "won't last" in place of its age.
- The map has no `*` in winter, when seed only comes from the neighbors, and no `+` today. A survey
  covers any other mark on its square.
- If a report loses but has the right square, the ending says that it's the year that's wrong.
- A survey stays `?` until the guess has a patch there that lasts to today, or the year in which the
  surveyed patch took root is over. A square that's bare in both is settled today.
- The title bar counts the histories that still fit. Landings that leave the same valley count once.
- A survey of the river, a wood or a square that's already surveyed is refused.
- Surveying, reporting and leaving an unfinished search are asked about first, and only `y` agrees.
  Ctrl-C leaves at once.
- On a terminal that's smaller than 80 by 24, the game only asks for more room. It takes none of its
  keys, and carries on where it was once the terminal has grown.
- After the report, the two guesses become the report and the truth. They can be played and
  compared, but not moved.
- A valley's number is from 0 to 4294967295. Anything else exits with 2.
