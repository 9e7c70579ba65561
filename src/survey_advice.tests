// These read the question about a survey off the screen, as the player does.
import ./fixtures { fitting_landings, landing }
import ./grid
import ./keyboard { escape }
import ./player { Player, expect_one_screen, players_for }
import ./puzzle
import ./reading { dialog_text, tally, tile }
import ./spread

// Presses s on a square, and returns the question's sentences.
fn Player.ask_at(edit self, name: Str) -> Text {
  asked = @press_at(name, "s")
  expect asked.contains("Survey {name}?") and asked.contains("y yes   n no")
  dialog_text(asked).cut_text("y yes").0.trim()
}

test "the question says how many histories a survey will rule out, and the survey does" {
  var player = Player.new(valley: 777)
  expect player.ask_at("W1")
    == "You have 3 surveys left. It will rule out 2 of the 3 histories that fit."
  expect player.press("n").contains("3 histories fit · 3 surveys left")
  expect player.press("b").contains("· 0 landings tried")
  expect player.press("bsy").contains("Survey of W1: 0 years. That rules out 2 histories.")
}

test "a refusal comes in place of the question" {
  var player = Player.new(valley: 777)
  for (name, reason) in [("K11", "Nothing grows there"), ("N6", "already been surveyed")] {
    expect player.press_at(name, "s").contains(reason) and player.app.dialog is none
  }
}

test "a survey that rules out nothing can still be made, and costs one" {
  var player = Player.new(valley: 777)
  expect player.ask_at("H8")
    == "You have 3 surveys left. It will rule out none of the 3 histories that fit."
  wasted = player.press("y")
  expect wasted.contains("Survey of H8: 1 year. That rules out 0 histories.")
  expect wasted.contains("3 histories fit · 2 surveys left")

  expect player.ask_at("P6")
    == "You have 2 surveys left. It will rule out 2 of the 3 histories that fit."
  _ = player.press("y")
  expect player.ask_at("A1")
    == "You have 1 survey left. Only one history fits, so there's nothing left to rule out."
  expect player.press("y").contains("That rules out 0 histories.")
  expect player.press_at("A4", "s").contains("no surveys left") and player.app.dialog is none
}

// Four landings fit valley 29, but E10 and E13 in 2020 leave the same valley.
test "the advice counts landings that leave the same valley once" {
  var player = Player.new(valley: 29)
  expect player.ask_at("E3").ends_with("It will rule out 2 of the 3 histories that fit.")
}

test "the advice goes by the surveys as they now stand, and not by the notebook" {
  var player = Player.new(valley: 38)
  untried = player.ask_at("E4")
  expect untried == "You have 3 surveys left. It will rule out 3 of the 4 histories that fit."

  _ = player.press(escape)
  for (name, year) in [("E4", 2021), ("B5", 2021), ("C5", 2022), ("A10", 2020)] {
    player.guess(landing(name, year))
  }

  mapped = player.press("d")
  expect tally(mapped) == "105×2 53×3 2×4!"
  expect tile(mapped, "E4") == "4!" and tile(mapped, "I11") == "4!"
  expect player.ask_at("E4") == untried and player.press(escape) == mapped

  expect player.ask_at("G1").ends_with("It will rule out 2 of the 4 histories that fit.")
  expect player.press("y").contains("Survey of G1: 1 year. That rules out 2 histories.")
  expect player.ask_at("E4")
    == "You have 2 surveys left. It will rule out 1 of the 2 histories that fit."
}

// The histories split 2 and 1 at X6, 3 and 1 at F1, and 2, 1 and 1 at H1.
test "where the number depends on what's found, the advice gives each that's possible" {
  (valley, name, how_many) = each(
    (777, "X6", "1 or 2 of the 3"),
    (38, "F1", "1 or 3 of the 4"),
    (38, "H1", "2 or 3 of the 4"),
  )

  var player = Player.new(valley: u32(valley))
  expect player.ask_at(name)
    == "You have 3 surveys left. It will rule out {how_many} histories that fit."
}

test "the advice is the same over any guess, season or map, and backing out changes nothing" {
  var player = Player.new(valley: 777)
  untried = player.ask_at("X6")
  _ = player.press("n")
  for name in ["N8", "M9"] {
    player.guess(landing(name, 2021))
    _ = player.press("\t")
  }

  for keys in ["t", ",,", "\t", "c", "m", "d"] {
    before = player.press(keys)
    for way_out in ["n", escape] {
      expect player.ask_at("X6") == untried and player.press(way_out) == before
    }
  }

  expect player.app.inquiry.surveys_left() == 3 and player.app.notebook.landing_count() == 2
}

test "the advice is the same whichever history is true, and has just the numbers that follow it" {
  set_time_limit(120s)
  dealt = puzzle.deal(each(1, 29, 38, 777))
  sources = fitting_landings(dealt)

  // One square is tried for each way in which a survey can split the histories.
  outcomes = sources.map(source => spread.weed_today(dealt.valley, source))
  splits = grid.places.filter(place => dealt.survey_refusal(place) is none).group_by(place => {
    outcomes.map(one => outcomes.map(other => one.age(place) == other.age(place)))
  })

  expect splits.size >= 4
  for _, places in splits {
    var players = players_for(dealt, sources)
    for edit player in players { player.jump_to(places[0]) }
    expect_one_screen(edit players, "s")
    advice = dialog_text(players[0].press(""))

    var numbers = Set<Text>()
    for edit player in players {
      rest = player.press("y").cut_text("That rules out ").1 else panic("it wasn't surveyed")
      numbers.add(rest.cut(' ').0.replace("0", "none"))
    }

    expect advice.contains("It will rule out {numbers.keys().sorted().join(" or ")} of the")
  }
}
