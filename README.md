# Where the Weed Came Ashore

This is a deduction game for the terminal. An invasive plant is all over a valley, and you have to
find where and when it landed. You know the floods, mowing routes and winds that carried its seed.
You land a guess, run it through the seasons, and see where it disagrees with six field surveys. A
few histories fit all six, so you have three more surveys to choose between them, and then one
report.

## Running it
The game needs a UTF-8 terminal of at least 80 by 24. It's best in 256 colors, and works with none.

    stet build
    tmp/main        # a random valley
    tmp/main 777    # the valley below

A valley's number always gives the same puzzle. The game opens with its rules and keys, and `?`
brings them back. It saves nothing.

## A first game
Start `tmp/main 777`, and press Esc to close the help. The cursor is on M9. The arrows move it, and
so do `h`, `j`, `k` and `l`.

**1. Try a guess.** Type `hh` to reach K9, and press Enter to land the weed there in 2020. Press `]`
to try 2021 instead, and `t` to jump to today. (Space would step there a season at a time, and `p`
would play it.)

```
Where the Weed Came Ashore · valley 777         3 histories fit · 3 surveys left
   A B C D E F G H I J K L M N O P Q R S T U V W X  Year age flood  mower   wind
 1   ^^^^      ^^  ^^0     0 1 0     ^^^^^^^^^^     2019  7  high 3 B5→U10  S  3
 2 ^^^^^^    ^^^^^^0 1 0 0 1 2 1 2✗  0 1 ^^0 .      2020  6  -      W4→C10  E  5
 3 ^^          -✗^^^^1 1 1 2 3 2 1 0 1 2 1 1 0 .    2021@ 5  -      B6→X11  NW 3
 4           0 1 0 1 1 2 1 2 2 1 0 1 1 1 1 2 1 0 .  2022  4  low  5 C14→X3  N  3
 5         0 1 1 1 1 2 3 2 2 3 2 1 2 2 1 2 ~~~~0 0  2023  3  low  5 D7→V13  NE 3
 6       0 1 1 1 1 2 3 4 3 3 3✓3 2 2 1 1 ~~~~~~~~1  2024  2  high 5 B13→W3  SE 3
 7 . .     0 1 1 1✓1 2 3 2 2 3 2 2 2 ~~~~~~2 1 ~~~~ 2025  1  low  4 A7→X11  W  4
 8 . . 0 0 1 1 1 1 2 3 4 3 2 2 2 2 ~~~~~~2 1 0 0 ~~ 2026  0  low  3 W3→D14  SW 4
 9 : 0 0 0 0 1 1 1 1 2 5@4 3 2 2 ~~~~2 1 1 0 . 0 1  b notebook  m map  d decide
10 ~~~~0 0 0 0 1 ~~~~~~2 2 2 2 ~~~~2 2 1 0 0 0 . 0  Survey  found    your guess
11 ~~~~~~~~~~~~~~~~~~~~~~~~~~~~~~2 2 1 0 0 1 1✓0 .  1 N6    3 years  ✓ agrees
12 -✗0 ~~~~~~~~~~0 0 0 ~~~~~~~~2 2 2 1 0   0 0      2 P2    2 years  ✗ too young
13 . 0 0 0 0 0 0 0 0 1 1 1 1 2 2 2 1 0 ^^0          3 H7    1 year   ✓ agrees
14 . . 0 . . . 0 0 0 0 0 0 0 1 1 1 0 ^^^^           4 V11   1 year   ✓ agrees
15   ^^. . . . .       . 0 0 0 0 0 0 0   ^^^^^^     5 G3    bare     ✗ extra
16     ^^              0 0 0 0             ^^       6 A12   bare     ✗ extra
K9 meadow · guess: 5 years                          · not used yet
Seed can come here from K8, J9, L9, K10.            · not used yet
Guess A: K9 in 2021, 212 patches, fits 3 of 6       · not used yet
Today, the last day of 2026.
arrows move  Enter land  [ ] year  , . season  p play  t today  1-9 to a survey
Tab Guess B  c compare  s survey  r report  n new  ? help  q quit
```

Each digit is a patch's age today. This guess, at `@`, agrees with three surveys and misses three.

**2. Try a better one.** Its patch at P2 is too young, and it reaches bare squares in the west, so
look further east. Type `lllk` to reach N8, and press Enter. Then press `b` to open the notebook,
which has every landing that you've tried, with the best first.

```
Found 1 of 3 that fit · 3 landings tried
  Survey    123456
> N8 2021   ✓✓✓✓✓✓ (6)
  K9 2021   ✓✗✓✓✗✗ (3)
  K9 2020   ✓✗✗✓✗✗ (2)
```

**3. Find a rival.** N8 fits, but so do two other histories. Press `b` to close the notebook, type
`hj` to reach M9, and press Enter. Press `m` to map the squares that you've tried, by how many
surveys they agree with. N8 and M9 both show a 6.

**4. Survey where they differ.** Once two rows of the notebook fit, you can press `d` to map how
many different answers they give on each square. A survey at a `!` tells them all apart. Press `d`,
type `lllkkk` to reach the `!` at P6, and press `s`. The game says what the survey is worth: "It
will rule out 2 of the 3 histories that fit." Where that depends on what it finds, it gives each
number that's possible, as in "1 or 2". Press `y`, and it says "Survey of P6: 2 years. That rules
out 2 histories."

**5. Report.** Press `b`. Only the top row, N8 in 2021, agrees with all seven surveys, so press
Enter to make it your guess again. Press `r` and then `y`, and the game says "You found the source".
Now `n` starts a new valley, and `q` quits.

## How far to trust it

### What is proved
- **The weed.** The truth and your guesses run by the same rules, season by season from the landing.
  A patch appears exactly where those rules take seed to bare ground, and never in the river or a
  wood. It keeps its age until a high flood tears it from a bank.
- **Your guesses.** Until you report, any bank or meadow takes a guess for free. One that would win
  agrees with every survey. A verdict such as "too old" is right, and stepping on never changes it.
  The squares that seed can come from are all found, and no others. A history never plays on while
  the help, a question or the notebook is open.
- **Surveys.** Each gives the true age. You get three new ones and no more. Asking about one is
  free, and so is a refusal, whose reason is true. A survey rules out one of the numbers of
  histories that were worked out as possible.
- **The count of histories.** It has just those that fit the surveys so far, including the truth.
  Landings that leave the same valley count once.
- **Winning.** You get one report, even with no surveys left. It wins exactly when it leaves every
  square as the truth does. You can win any valley without luck, given the dealer's check below.
- **The notebook.** It's free to use. It has each landing that you made before the report, once, and
  no other, with one row for each history. You've never found more histories than fit, and when
  you've found them all, one of those rows would win.
- **The hidden source.** Until you report, your moves, the refusals, the questions, the map, the
  lines below it and the notebook's heading tell you nothing about it that the surveys don't. The
  compiler also checks that no code that draws the screen or reads its keys can make a survey or a
  report, even on a copy of the game.

### What is checked each time a valley is dealt
The opening surveys leave three or four histories. Each has 150 to 255 patches and a landing whose
year goes with the first survey, as the truth does. If not, the dealer tries again.

### What is only tested
- **The keys** do what they should, including picking a square and a year, scrolling, backing out of
  a question, and letting a history play on afterwards. Only `y` agrees, and the game then makes
  just the survey or report that you agreed to.
- **The screen** shows the proved answers faithfully, in the records, the maps, the verdicts, hints
  and refusals, and the numbers in a survey's question. No mark is the color of its background, in
  16 colors or more, and the game waits on a terminal that's too small.
- **The notebook's page and maps** agree with a plain model. Their order and counts take in your
  newest surveys, and ties go to the first tried.
- **The whole screen** is the same whichever fitting history is true. That's tested before and after
  new surveys in four valleys, and with every map and box in a fifth.
- **Dealing** finishes, and the mower never cuts a square twice. The dealer asks nothing of the
  truth but its size and year, so knowing how valleys are dealt rules out no history that's counted.
- **Keys stay quick** with all of a valley's 576 landings tried, and a survey's question opens
  quickly and fits the screen.
- **The help** lists just the keys that the game takes. Its rules of spread agree with worked
  examples, and the game's with a separate plain model.

### Limits
- The proofs are about the game's rules and state. They don't rule out a crash or a hang.
- The proof that the source stays hidden leaves out the side panel, the text of the notebook's rows,
  which key makes which move, and the code that puts the screen and its boxes together. Any new move
  or caption has to be added to it.
- The histories that fit needn't be equally likely, and someone who runs the dealer on a valley's
  number can find its source.
- Apart from its rules and keys, nothing checks the help's wording.
- On a slow link, an arrow key can be read as `[`, which moves the guess back a year. `]` puts it
  right.

## The code
`stet prove` proves the claims, and `stet test --scripts` runs the tests.

| In src/ | What it has |
|-|-|
| grid, calendar, land, valley | Squares, seasons, terrain and each year's records |
| spread | The rules that the truth and the guesses share |
| survey, inquiry | Judging a guess; the hidden truth, the allowance and the report |
| deduction, puzzle | Which histories fit, what a survey could rule out, and dealing a fair puzzle |
| notebook | The landings that were tried, and how they fit |
| app, scroll | The state of the interface |
| layout | The size of the screen, and how much of the notebook fits on it |
| view, map_view, side_panel, notebook_view, captions, dialogs, help | The screen and its keys |
| turn | Running the screen, and then carrying out what the player agreed to |
| main | The command line, and taking over the terminal |
| fairness, inquiry_secrecy, app_secrecy, app_notebook, app_advice | Only proofs: that a valley can be won, that its source stays hidden, and what the notebook and a survey's advice promise |
| fixtures.tests, player.tests, keyboard.tests, reading.tests | What the tests share: valleys and landings, a player with no terminal, the keys, and reading the screen |
| secrecy.tests | The tests that guard the hidden source |
| readme.tests | The first game above, key for key |
| The other .tests files | The tests of the module or the subject that each is named for |

test/run.stet plays the built program on a real terminal, to a win and with a full notebook. It also
times the question about a survey.
