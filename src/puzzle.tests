import ./fixtures { fitting_landings }

// Plays as a careful player would, from the records and the surveys alone: she takes two histories
// that still fit, and surveys any square where they differ.
fn play_carefully(take played: Inquiry, edit rng: random.Rng) -> Inquiry {
  var open = List<(Landing, Weed)>()
  for place in grid.places {
    if played.landing_refusal(place) is not none { continue }
    for year in calendar.first_year..=spread.last_landing_year {
      open.push(
        (Landing { place, year }, spread.weed_today(played.valley, Landing { place, year }))
      )
    }
  }

  rng.shuffle(edit open)
  loop {
    open.retain(((_, today)) => played.surveys.all(found => today.age(found.place) == found.age))
    (_, rival) = open.first_where(((_, today)) => today != open[0].1) else break
    differences = grid.places.filter(place => rival.age(place) != open[0].1.age(place))
    _ = played.survey(differences[rng.below(differences.size)])
  }

  played.file_report(open[0].0)
  played
}

test "a careful player always wins, and needs a survey to be sure" {
  number: ValleyNumber = each(0, 1, 2, 3, 4, 5, 6, 7, 8, 9, 99_999, 4_294_967_295)
  var rng = random.new(number)
  played = play_carefully(deal(number), edit rng)
  expect played.report?.is_win == true and played.surveys_left() < 3

  source = played.revealed_source() else panic("she has reported")
  expect spread.weed_today(played.valley, source).patch_count() >= 150
  expect played.opening_count == 6 and played.surveys[0].age is some(age) and age >= 3
}

test "the same number deals the same puzzle, and another number a different one" {
  expect deal(7).valley == deal(7).valley and deal(7).surveys == deal(7).surveys
  expect deal(7).valley != deal(8).valley
}

// The proof is about calls that return, so this is what shows that they do.
test "the strategy that's proved to win runs to its end" {
  expect careful_play_wins(each(10, 777, 2_147_483_648))
}

table goes_with(first_age: Int, year: Int) -> Bool {
  5 | 2019        => true
  4 | 2019..=2020 => true
  3 | 2020..=2022 => true
  _ | _           => false
}

test "each history that's counted has a true one's size, and a year that suits the first survey" {
  dealt = deal(each(12, 19, 75, 84))
  first_age = dealt.surveys[0].age else panic("the first survey is of an old patch")
  histories = fitting_landings(dealt).group_by(source => spread.weed_today(dealt.valley, source))
  expect 3 <= histories.size <= 4
  for today, sources in histories {
    expect 150 <= today.patch_count() <= 255
    expect sources.any(source => goes_with(first_age, source.year))
  }
}

// This asks the dealer itself, so it also sees a hint that nobody has written down. Each try has
// at least one chance in eight of drawing the same ages.
fn could_be_proposed(dealt: Inquiry, source: Landing) -> Bool {
  truth = Outcome { landing: source, today: spread.weed_today(dealt.valley, source) }
  var rng = random.new(0)
  for _ in 0..200 {
    proposal = propose(dealt.valley, truth, edit rng) else continue
    if proposal.surveys.map(found => found.age) == dealt.surveys.map(found => found.age) {
      return true
    }
  }

  false
}

test "the dealer could have picked any history that's counted, and shown the same ages" (
  number: ValleyNumber,
) {
  set_time_limit(120s)
  dealt = deal(number)
  histories = fitting_landings(dealt).group_by(source => spread.weed_today(dealt.valley, source))
  for _, sources in histories {
    expect sources.any(source => could_be_proposed(dealt, source))
  }
}

fn names(landings: [Landing]) -> Text { landings.map(landing => landing.short_name()).join(", ") }

// A valley's number can be passed to a friend. In valley 35, B5 in 2022 has exactly 150 patches.
// In 274, B7 and B10 in 2019 don't suit the first survey, but F7 in 2020 leaves the same valley.
test "a valley that gives nothing away keeps its puzzle" {
  (number, surveys, fitting, winning) = each(
    (777, "N6 3, P2 2, H7 1, V11 1, G3 -, A12 -", "N8 2021, M9 2021, P12 2020", "N8 2021"),
    (35, "B4 3, G10 2, H16 1, C10 1, U5 -, Q6 -", "B5 2022, C5 2021, B6 2021", "B6 2021"),
    (12, "P9 3, D4 2, A5 2, Q2 0, N16 -, B15 -", "J9 2020, K9 2020, K9 2021, K10 2020", "K10 2020"),
    (19, "E6 3, M4 2, K9 2, K13 1, X12 -, F16 -", "E5 2021, D6 2020, D6 2021", "D6 2021"),
    (
      29,
      "E13 3, M7 2, N12 2, U13 0, W1 -, A5 -",
      "E10 2020, J12 2021, E13 2020, J13 2021",
      "E10 2020, E13 2020",
    ),
    (
      274,
      "J9 3, N9 2, D6 1, N1 0, E2 -, A12 -",
      "I5 2021, B7 2019, F7 2020, I8 2021, B10 2019, F10 2020",
      "I8 2021",
    ),
  )

  dealt = deal(u32(number))
  found = dealt.surveys.map(one => "{one.place.name()} {one.age.map(age => "{age}") else "-"}")
  expect found.join(", ") == surveys and names(fitting_landings(dealt)) == fitting
  expect names(fitting_landings(dealt).filter(guess => wins(dealt, guess))) == winning
}

fn wins(take search: Inquiry, guess: Landing) -> Bool {
  search.file_report(guess) catch _ { panic("the report was refused") }
  search.report?.is_win == true
}
