import ./fixtures { square }
import ./player { Player }

// Each entry's landings, from the top.
fn noted(player: Player) -> List<Text> {
  entries = player.app.notebook.ranked(player.app.inquiry.surveys)
  entries.map(entry => entry.landings.map(tried => tried.name()).join(", "))
}

test "each landing is noted once, in either guess, by Enter or by changing its year" {
  var player = Player.new(valley: 777)
  expect noted(player) == []
  _ = player.press_at("K9", "\r]\r[]")
  _ = player.press_at("N8", "\t\r")
  expect noted(player) == ["N8 in 2021", "K9 in 2021", "K9 in 2020"]
  expect player.app.notebook.landing_count() == 3
}

test "a landing that's refused, or a year with no guess, isn't noted" {
  var player = Player.new(valley: 777)
  _ = player.press_at("K11", "]]\r")
  expect noted(player) == []
  _ = player.press_at("K9", "\r]")
  expect noted(player) == ["K9 in 2022"]
}

test "landings that leave the same valley share a row, and ties go to the first tried" {
  var player = Player.new(valley: 29)
  for (name, keys) in [("E13", "\r\t"), ("J12", "]\r\t"), ("E10", "\r"), ("E13", "\r")] {
    _ = player.press_at(name, keys)
  }

  expect noted(player) == ["E13 in 2020, E10 in 2020", "J12 in 2021"]
  expect player.app.notebook.landing_count() == 3
  expect player.app.notebook.fitting(player.app.inquiry.surveys).size == 2
}

test "a new survey ranks the rows again" {
  var player = Player.new(valley: 777)
  _ = player.press_at("P12", "\r")
  _ = player.press_at("M9", "\t]\r")
  expect noted(player) == ["P12 in 2020", "M9 in 2021"]

  player.app.carry_out(:survey(square("X6")))
  expect noted(player) == ["M9 in 2021", "P12 in 2020"]
  expect player.app.notebook.fitting(player.app.inquiry.surveys).size == 1
}

test "nothing is noted after the report, not even the truth, and a new valley starts empty" {
  var player = Player.new(valley: 777)
  _ = player.press_at("P12", "\rry\r\r[]\t\r]")
  expect noted(player) == ["P12 in 2020"]
  _ = player.press("n")
  expect noted(player) == []
}
