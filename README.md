# Where the Weed Came Ashore

A deduction game for the terminal. An invasive plant is all over a valley, and you have to find
where and when it landed. You know the floods, mowing routes and winds that carried its seed. Land a
guess, run it through the seasons, and see where it disagrees with six field surveys. A few
histories fit all six, so you have three more surveys to choose between them, and then one report.

```
Where the Weed Came Ashore · valley 777         3 histories fit · 3 surveys left
   A B C D E F G H I J K L M N O P Q R S T U V W X  Year age flood  mower   wind
 1   ^^^^      ^^  ^^0     0 1 0     ^^^^^^^^^^     2019  7  high 3 B5→U10  S  3
 2 ^^^^^^    ^^^^^^0 1 0 0 1 2 1 2✗  0 1 ^^0 .      2020  6  -      W4→C10  E  5
 3 ^^          -✗^^^^1 1 1 2 3 2 1 0 1 2 1 1 0 .    2021@ 5  -      B6→X11  NW 3
 4           0 1 0 1 1 2 1 2 2 1 0 1 1 1 1 2 1 0 .  2022  4  low  5 C14→X3  N  3
 5         0 1 1 1 1 2 3 2 2 3 2 1 2 2 1 2 ~~~~0 0  2023  3  low  5 D7→V13  NE 3
 6       0 1 1 1 1 2 3 4 3 3 3✓3 2 2 1 1 ~~~~~~~~1  2024  2  high 5 B13→W3  SE 3
 7 . .     0 1 1 1✓1 2 3 2 2 3 2 2 2 ~~~~~~2 1 ~~~~ 2025  1  low  4 A7→X11  W  4
 8 . . 0 0 1 1 1 1 2 3 4 3 2 2 2 2 ~~~~~~2 1 0 0 ~~ 2026  0  low  3 W3→D14  SW 4
 9 : 0 0 0 0 1 1 1 1 2 5@4 3 2 2 ~~~~2 1 1 0 . 0 1  b notebook  m map  d decide
10 ~~~~0 0 0 0 1 ~~~~~~2 2 2 2 ~~~~2 2 1 0 0 0 . 0  Survey  found    your guess
11 ~~~~~~~~~~~~~~~~~~~~~~~~~~~~~~2 2 1 0 0 1 1✓0 .  1 N6    3 years  ✓ agrees
12 -✗0 ~~~~~~~~~~0 0 0 ~~~~~~~~2 2 2 1 0   0 0      2 P2    2 years  ✗ too young
13 . 0 0 0 0 0 0 0 0 1 1 1 1 2 2 2 1 0 ^^0          3 H7    1 year   ✓ agrees
14 . . 0 . . . 0 0 0 0 0 0 0 1 1 1 0 ^^^^           4 V11   1 year   ✓ agrees
15   ^^. . . . .       . 0 0 0 0 0 0 0   ^^^^^^     5 G3    bare     ✗ extra
16     ^^              0 0 0 0             ^^       6 A12   bare     ✗ extra
K9 meadow · guess: 5 years                          · not used yet
Seed can come here from K8, J9, L9, K10.            · not used yet
Guess A: K9 in 2021, 212 patches, fits 3 of 6       · not used yet
Today, the last day of 2026.
arrows move  Enter land  [ ] year  , . season  p play  t today  1-9 to a survey
Tab Guess B  c compare  s survey  r report  n new  ? help  q quit
```

Each digit is a patch's age today. This guess, at `@`, agrees with three surveys and misses three.

Every landing that you try goes into a notebook. `b` opens it, with the best first, and says how
many of the histories that fit you've found. Enter on a row makes it your guess again.

```
Found 1 of 3 that fit · 3 landings tried
  Survey    123456
> N8 2021   ✓✓✓✓✓✓ (6)
  K9 2021   ✓✗✓✓✗✗ (3)
  K9 2020   ✓✗✗✓✗✗ (2)
```

`m` maps the squares that you've tried, by how many surveys they agree with. Once two rows fit, `d`
maps how many different answers they give on each square. A survey at a `!` tells them all apart.

Before you spend a survey, `s` says what it's worth: "It will rule out 2 of the 3 histories that
fit." Where that depends on what it finds, it gives each number that's possible, as in "1 or 2".

## Running it
It needs a UTF-8 terminal of at least 80 by 24. It's best in 256 colors, and works with none.

    stet build
    tmp/main        # a random valley
    tmp/main 777    # the valley above. A number always gives the same puzzle

The game opens with its rules and keys, and `?` brings them back. It saves nothing.

## How far to trust it
The proofs are about the game's rules and state. They don't rule out a crash or a hang. That the
keys and the screen use those rules rightly is only tested.

Proved of surveys and the report:
- Every survey gives the age that the true history leaves in its square today.
- You get three new surveys and no more. One is refused only if it's a repeat, it's in the river or
  a wood, you have none left or you've reported. A refusal costs nothing, and its reason is true.
- The count of histories is up to date and includes the truth. It has every history that fits, and
  landings that leave the same valley count once.
- Asking about a survey costs nothing. From the histories that fit, the game can work out each
  number that a survey might rule out, and the message after the survey gives one of those. That the
  question shows those numbers is only tested.
- You get one report. It wins exactly when it leaves every square as the true history does.
- Until then you can land a guess on any bank or meadow for free, and report the one on the map,
  even with no surveys left. What you agree to survey or report is what's surveyed or reported.
- You can win any valley that's dealt, without luck: survey where two fitting histories differ until
  one is left, and report it. This rests on the dealer's check, below.

Proved of the weed and your guesses:
- The truth and your guesses run alike. Each is bare until its landing, and then takes every season
  in turn.
- A patch keeps its age until a high flood tears it from a bank. A new one appears exactly where
  that season's flood, mower, wind or creeping roots take seed from an earlier year's patch to bare
  ground, and never in the river or a wood.
- A guess that would win agrees with every survey. A verdict, such as "too old", rightly says which
  way a guess is wrong. Once it's given, stepping on through the seasons never changes it.
- "Seed can come here from" has every square where a patch could seed the cursor's square that
  season, and no other.
- A history never plays on while the help, a question or the notebook is open. That it carries on
  afterwards is only tested.

Proved of the notebook:
- It has every landing that you've made in this valley, once, and no other. Nothing is added after
  the report. Landings share a row exactly when they leave the same valley.
- "Found 2 of 3" counts the rows that fit the surveys as they now stand. You've never found more
  than fit, and when you've found them all, one of those rows would win.
- Rows that agree with more surveys come first, and each tried year's count of them is right. That
  the order and these counts take in your newest surveys is only tested.
- `d` only shows while two or more rows fit.
- Using the notebook or its maps costs nothing. Making a row your guess leaves the other guess
  alone, and after the report it changes neither.

Proved of the hidden source:
- Until you report, your moves, the refusals, the questions, the map, the lines below it and the
  notebook's heading tell you nothing about the source that the surveys don't.
- That leaves out the side panel, the text of the notebook's rows, the keys, and the code that puts
  the screen and its dialogs together. Any new move or caption has to be added to the proofs.
- No code that draws the screen or reads its keys can make a survey or a report, even on a copy of
  the game. The compiler checks this, for new code too. That turn.stet then makes just the one that
  you agreed to is only tested.

Checked each time a valley is dealt: the opening surveys leave three or four histories, and each has
150 to 255 patches and a landing whose year goes with the first survey, as the truth does. If not,
the dealer tries again. So knowing how valleys are dealt rules none of them out. They needn't be
equally likely, though, and someone who runs the dealer on a valley's number can find its source.

Only tested:
- That dealing finishes, and that the mower never cuts a square twice.
- That size and year are all that the dealer asks of the truth, so that it could have picked any
  history that's counted.
- That the screen shows the proved answers faithfully: the records, the map, and the words for
  verdicts, hints and refusals. Only a wind's letters and arrow are proved to match its direction.
- The notebook's page and the marks on its two maps, which are compared with a plain model. Also
  that ties go to the first tried, scrolling, and that keys stay quick with all 576 landings tried.
- That the question about a survey fits and opens quickly, and that backing out by `n` or Esc leaves
  the game as it was.
- That no mark is the color of its background, in 16 colors or more.
- What each key does, including picking a square and a year. Also that only `y` agrees, and that the
  game waits on a terminal that's too small.
- That the whole screen is the same whichever fitting history is true, in four valleys, before and
  after new surveys. In a fifth, that's so of every map and box, with the cursor on a square that
  would tell them apart.

The rules of spread are also tested against worked examples and a separate plain model. The help's
rules are quoted beside examples of them, and its list of keys is compared with those that the game
takes. Nothing checks the rest of its wording.

## The code
| In src/ | What it has |
|-|-|
| grid, calendar, land, valley | Squares, seasons, terrain and each year's records |
| spread | The rules that the truth and the guesses share |
| survey, inquiry | Judging a guess; the hidden truth, the allowance and the report |
| deduction, puzzle | Which histories fit, what a survey could rule out, and dealing a fair puzzle |
| notebook | The landings that were tried, and how they fit |
| app, scroll | The state of the interface |
| view, map_view, side_panel, notebook_view, captions, dialogs, help | The screen and its keys |
| turn | Runs the screen, and then carries out what the player agreed to |
| fairness, inquiry_secrecy, app_secrecy, app_notebook, app_advice | Only proofs: that a valley can be won, that its source stays hidden, and what the notebook and a survey's advice promise |

test/run.stet plays the built program on a real terminal, to a win and with a full notebook. It also
times the question about a survey.
