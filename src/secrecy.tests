// These guard the hidden source, by comparing the whole screens of games that differ only in which
// history is true. So they cover the parts of the screen that the proofs of secrecy leave out.
import ./app
import ./fixtures { fitting_landings, landing, square }
import ./grid
import ./keyboard { escape, key_for }
import ./player { expect_one_screen, players_for }
import ./puzzle
import ./spread

test "the screen is the same whichever fitting history is true" (choices: List<u8>) {
  set_time_limit(120s)
  var players = players_for(puzzle.deal(1), [landing("T7", 2020), landing("O13", 2019)])

  // These keys leave out y, so nothing is surveyed or reported.
  for choice in choices.first_items(60) {
    expect players[0].press(key_for(choice)) == players[1].press(key_for(choice))
  }
}

// A survey of W1 would tell valley 777's three histories apart, so any peek at it shows.
test "no map or box shows what a survey at the cursor would find" {
  set_time_limit(120s)
  dealt = puzzle.deal(777)
  sources = [landing("N8", 2021), landing("M9", 2021), landing("P12", 2020)]
  var players = players_for(dealt, sources)
  for edit player in players {
    for source in sources {
      player.app.switch_guess()
      player.guess(source)
    }

    player.jump_to(square("W1"))
  }

  (map_key, layer) =
    each(("t", app.Layer.guess), (",", :guess), ("c", :comparison), ("m", :tried), ("d", :decision))
  expect_one_screen(edit players, map_key)

  // The question about a report comes last, since it ends the map.
  for box in [["s"], ["n"], ["q"], ["b", "j"], ["?", " ", " "], ["r"]] {
    expect players[0].app.layer == layer
    for key in box { expect_one_screen(edit players, key) }
    expect players[0].app.dialog is not none
    expect_one_screen(edit players, escape)
  }

  for edit player in players { player.session.resize((79, 24)) }
  expect_one_screen(edit players, "")
}

// Between them, these valleys have landings in every year that fit.
test "new surveys give away only what they find, in words or in colors" {
  set_time_limit(120s)
  dealt = puzzle.deal(each(1, 3, 29, 115))
  sources = fitting_landings(dealt)
  var players = players_for(dealt, sources)

  outcomes = sources.map(source => spread.weed_today(dealt.valley, source))
  undisputed = grid.places.filter(place => {
    dealt.survey_at(place) is none
      and outcomes[0].age(place) is not none
      and outcomes.all(today => today.age(place) == outcomes[0].age(place))
  })

  // Each round looks at both guesses, the notebook, its maps, the dialogs and the refusals, and
  // then surveys. The last survey is refused.
  for place in undisputed[..4] {
    for guess in [sources[0], sources[sources.size - 1]] {
      for edit player in players { player.guess(guess) }
      for keys in ["r", "n\t"] { expect_one_screen(edit players, keys) }
    }

    for keys in ["c", "m", "d", "b", "j\r", "1", "s"] { expect_one_screen(edit players, keys) }
    for edit player in players {
      player.jump_to(grid.Place { column: 0, row: dealt.valley.land.river[0] })
    }

    for keys in ["\r", "s"] { expect_one_screen(edit players, keys) }
    for edit player in players { player.jump_to(place) }
    for keys in ["s", "y"] { expect_one_screen(edit players, keys) }
  }

  expect players.size >= 3 and players.all(player => player.app.inquiry.surveys.size == 9)
}
