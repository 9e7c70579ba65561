// The proof that a survey does what the player was told it would. The game never calls this.
part of app

// The number in the message after a survey is one of those that the question gave.
pub fn surveys_bear_out_the_advice(edit game: App, place: Place) fails nothing {
  proved require game.inquiry.survey_refusal(place) is none

  spec before = (old game).open_histories
  claim deduction.ruled_out_counts(before, place).has(before.size - game.open_histories.size)
  claim game.notice.ends_with(
    "That rules out {(before.size - game.open_histories.size).with_noun("history", "histories")}."
  )

  spec earlier = game.inquiry.surveys
  game.carry_out(:survey(place))

  // Some history still fits, since the truth does, and the advice allowed for its being true.
  proof inquiry.the_truth_is_counted(game.inquiry)
  spec survivor = game.open_histories[0]
  proof deduction.the_count_falls_as_foreseen(
    game.inquiry.valley, earlier, game.inquiry.surveys, survivor, place,
  )
}
