// Plays as a careful player would, from the records and the surveys alone: she takes two histories
// that still fit, and surveys any square where they differ.
fn play_carefully(take played: Inquiry, edit rng: random.Rng) -> Inquiry {
  var open = List<(Landing, Weed)>()
  for place in grid.places {
    if played.landing_refusal(place) is not none { continue }
    for year in calendar.first_year..=spread.last_landing_year {
      open.push(
        (Landing { place, year }, spread.weed_today(played.valley, Landing { place, year }))
      )
    }
  }

  rng.shuffle(edit open)
  loop {
    open.retain(((_, today)) => played.surveys.all(found => today.age(found.place) == found.age))
    (_, rival) = open.first_where(((_, today)) => today != open[0].1) else break
    differences = grid.places.filter(place => rival.age(place) != open[0].1.age(place))
    _ = played.survey(differences[rng.below(differences.size)])
  }

  played.file_report(open[0].0)
  played
}

test "a careful player always wins, and needs a survey to be sure" {
  number: ValleyNumber = each(0, 1, 2, 3, 4, 5, 6, 7, 8, 9, 99_999, 4_294_967_295)
  var rng = random.new(number)
  played = play_carefully(deal(number), edit rng)
  expect played.report?.is_win == true and played.surveys_left() < 3

  source = played.revealed_source() else panic("she has reported")
  expect spread.weed_today(played.valley, source).patch_count() >= 150
  expect played.opening_count == 6 and played.surveys[0].age is some(age) and age >= 3
}

test "the same number deals the same puzzle, and another number a different one" {
  expect deal(7).valley == deal(7).valley and deal(7).surveys == deal(7).surveys
  expect deal(7).valley != deal(8).valley
}

// The proof is about calls that return, so this is what shows that they do.
test "the strategy that's proved to win runs to its end" {
  expect careful_play_wins(each(10, 777, 2_147_483_648))
}
