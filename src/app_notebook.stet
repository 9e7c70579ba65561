// Proofs of what the notebook promises the player. The game never calls any of this.
part of app

// No move costs anything or loses a landing. One that adds a landing has just made it the guess,
// before the report.
pub fn moves_note_only_guesses(edit game: App, move: Move) fails nothing {
  claim identical(game.inquiry, old game.inquiry)
  claim every landing: Landing {
    game.notebook.has(landing)
      == ((old game.notebook).has(landing)
        or (game.inquiry.report is none and game.guess == some(landing)))
  }

  game.make(move)
}

// The heading never says that more were found than fit. When it says that they all were, reporting
// one of those entries would win.
pub proof fn one_of_all_that_fit_wins(game: App) {
  claim game.fitting_entries().size <= game.open_histories.size
  claim if game.fitting_entries().size == game.open_histories.size {
    any entry in game.fitting_entries() { game.inquiry.would_win(entry.first()) }
  }

  // The entries are different histories among those counted, so as many of them must be all of
  // them, and the truth is one.
  inquiry.the_truth_is_counted(game.inquiry)
  pigeonhole(
    game.fitting_entries(),
    entry => entry.today.value,
    deduction.histories(game.inquiry.valley, game.inquiry.surveys),
  )
}
