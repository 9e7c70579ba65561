// The proof that every valley can be won without luck. The game never calls any of this.
part of puzzle

// Like the player, this can't see the truth. It surveys wherever two open histories differ, and
// then reports a landing that fits. Nothing that it asks for is refused, and the report wins.
pub fn careful_play_wins(number: ValleyNumber) -> Bool {
  claim succeeds and result

  var search = deal(number)
  for used in 0..3 {
    invariant deduction.histories(search.valley, search.surveys).size <= 4 - used

    narrow_down(edit search)
  }

  // At most one history is left, and the truth is always counted, so that's the one.
  proof inquiry.the_last_history_wins(search)
  landing = deduction.all_landings(search.valley).first_where(guess => {
    survey.fits(spread.weed_today(search.valley, guess), search.surveys)
  }) else return false

  search.file_report(landing)
  search.report?.is_win == true
}

// If more than one history is open, spends a survey and leaves fewer.
fn narrow_down(edit search: Inquiry) {
  proved require search.report is none and search.surveys_left() > 0

  claim succeeds and search.report is none
  claim search.surveys_left() >= (old search).surveys_left() - 1
  claim deduction.histories(search.valley, search.surveys).size
    <= max(deduction.histories(old search.valley, old search.surveys).size - 1, 1)

  open = deduction.histories(search.valley, search.surveys)
  if open.size <= 1 { return }

  proof a_square_tells_them_apart(search.valley, search.surveys, open[0], open[1])
  place = grid.places.first_where(square => open[0].age(square) != open[1].age(square)) else return
  spec earlier = search.surveys
  found = search.survey(place)
  proof deduction.a_survey_leaves_fewer(
    search.valley,
    earlier,
    search.surveys,
    found,
    open[0],
    open[1],
  )
}

// Two open histories differ somewhere, and wherever they do can still be surveyed.
pub proof fn a_square_tells_them_apart(valley: Valley, surveys: [Survey], one: Weed, other: Weed) {
  require deduction.histories(valley, surveys).has(one)
  require deduction.histories(valley, surveys).has(other)
  require one != other

  claim any place in grid.places { one.age(place) != other.age(place) }
  claim every place: Place {
    if one.age(place) != other.age(place) {
      valley.land.terrain(place).can_grow and every found in surveys { found.place != place }
    }
  }

  prove every index in 0..grid.area { grid.places[index].index() == index }
  prove every index in 0..grid.area {
    if one.rooted[index] != other.rooted[index] {
      one.age(grid.places[index]) != other.age(grid.places[index])
    }
  }
}
