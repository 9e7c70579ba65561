// The example in README.md.
import ./keyboard { escape }
import ./player { Player }
import ./reading { dialog_text, lines_in, marks, tile }

// A valley's number can be passed to a friend, so it has to give the same puzzle in every build.
test "valley 777 plays as it does in README.md, to a win" {
  var player = Player.new(valley: 777)
  player.app.show_help(:briefing)  // as main does
  shown = player.press(escape + "hh\r]t").lines().map(line => "{line.trim_end()}").join("\n")
  expect shown == """
    Where the Weed Came Ashore · valley 777         3 histories fit · 3 surveys left
       A B C D E F G H I J K L M N O P Q R S T U V W X  Year age flood  mower   wind
     1   ^^^^      ^^  ^^0     0 1 0     ^^^^^^^^^^     2019  7  high 3 B5→U10  S  3
     2 ^^^^^^    ^^^^^^0 1 0 0 1 2 1 2✗  0 1 ^^0 .      2020  6  -      W4→C10  E  5
     3 ^^          -✗^^^^1 1 1 2 3 2 1 0 1 2 1 1 0 .    2021@ 5  -      B6→X11  NW 3
     4           0 1 0 1 1 2 1 2 2 1 0 1 1 1 1 2 1 0 .  2022  4  low  5 C14→X3  N  3
     5         0 1 1 1 1 2 3 2 2 3 2 1 2 2 1 2 ~~~~0 0  2023  3  low  5 D7→V13  NE 3
     6       0 1 1 1 1 2 3 4 3 3 3✓3 2 2 1 1 ~~~~~~~~1  2024  2  high 5 B13→W3  SE 3
     7 . .     0 1 1 1✓1 2 3 2 2 3 2 2 2 ~~~~~~2 1 ~~~~ 2025  1  low  4 A7→X11  W  4
     8 . . 0 0 1 1 1 1 2 3 4 3 2 2 2 2 ~~~~~~2 1 0 0 ~~ 2026  0  low  3 W3→D14  SW 4
     9 : 0 0 0 0 1 1 1 1 2 5@4 3 2 2 ~~~~2 1 1 0 . 0 1  b notebook  m map  d decide
    10 ~~~~0 0 0 0 1 ~~~~~~2 2 2 2 ~~~~2 2 1 0 0 0 . 0  Survey  found    your guess
    11 ~~~~~~~~~~~~~~~~~~~~~~~~~~~~~~2 2 1 0 0 1 1✓0 .  1 N6    3 years  ✓ agrees
    12 -✗0 ~~~~~~~~~~0 0 0 ~~~~~~~~2 2 2 1 0   0 0      2 P2    2 years  ✗ too young
    13 . 0 0 0 0 0 0 0 0 1 1 1 1 2 2 2 1 0 ^^0          3 H7    1 year   ✓ agrees
    14 . . 0 . . . 0 0 0 0 0 0 0 1 1 1 0 ^^^^           4 V11   1 year   ✓ agrees
    15   ^^. . . . .       . 0 0 0 0 0 0 0   ^^^^^^     5 G3    bare     ✗ extra
    16     ^^              0 0 0 0             ^^       6 A12   bare     ✗ extra
    K9 meadow · guess: 5 years                          · not used yet
    Seed can come here from K8, J9, L9, K10.            · not used yet
    Guess A: K9 in 2021, 212 patches, fits 3 of 6       · not used yet
    Today, the last day of 2026.
    arrows move  Enter land  [ ] year  , . season  p play  t today  1-9 to a survey
    Tab Guess B  c compare  s survey  r report  n new  ? help  q quit
    """

  expect lines_in(player.press("lllk\rb"), :notebook)[..5] == [
    "Found 1 of 3 that fit · 3 landings tried",
    "  Survey    123456",
    "> N8 2021   ✓✓✓✓✓✓ (6)",
    "  K9 2021   ✓✗✓✓✗✗ (3)",
    "  K9 2020   ✓✗✗✓✗✗ (2)",
  ]

  expect marks(player.press("bhj\rm")) == ["N8 6", "K9 3", "M9 6"]
  expect tile(player.press("d"), "P6") == "2!"
  expect dialog_text(player.press("lllkkks"))
    .contains("It will rule out 2 of the 3 histories that fit.")
  expect player.press("y").contains("Survey of P6: 2 years. That rules out 2 histories.")
  expect lines_in(player.press("b"), :notebook)[2..4]
    == ["> N8 2021   ✓✓✓✓✓✓✓ (7)", "  M9 2021   ✓✓✓✓✓✓✗ (6)"]
  expect player.press("\rry").contains("You found the source")
  _ = player.press("q")
  expect player.session.has_quit()
}
