// The proof that the interface learns nothing about the source. The game never calls any of this.
part of app

// Two open games that differ in nothing but their hidden source.
pub spec fn App.looks_like(self, other: App) -> Bool {
  @inquiry.looks_like(other.inquiry) and identical(App { ..self, inquiry: other.inquiry }, other)
}

// All that the screen's keys and its timer do to an App. There's a case for each pub method that
// edits one, apart from `take_agreed` and `carry_out`, which are for `turn.run`. Any new one
// belongs here too.
pub type Move =
  | move_cursor(Direction)
  | go_to(When)
  | visit_survey(Size)
  | step_forward
  | step_back
  | toggle_play
  | play_one_season
  | land_at(Place)
  | shift_year(i8)
  | recall(Size)
  | switch_guess
  | toggle_comparing
  | toggle_tried
  | toggle_decision
  | clear_notice
  | show_help(help.Page)
  | show_notebook(Scroll)
  | close_dialog
  | ask_to_survey
  | ask_to_report
  | ask_to_leave(Exit)
  | agree
  | watch_the_truth

fn App.make(edit self, move: Move) {
  match move {
    :move_cursor(direction) => @move_cursor(direction)
    :go_to(when) => @go_to(when)
    :visit_survey(index) => @visit_survey(index)
    :step_forward => @step_forward()
    :step_back => @step_back()
    :toggle_play => @toggle_play()
    :play_one_season => if @is_playing and @dialog is none { @play_one_season() }
    :land_at(place) => @land_at(place)
    :shift_year(years) => @shift_year(years)
    :recall(rank) => @recall(rank)
    :switch_guess => @switch_guess()
    :toggle_comparing => @toggle_comparing()
    :toggle_tried => @toggle_tried()
    :toggle_decision => @toggle_decision()
    :clear_notice => @clear_notice()
    :show_help(page) => @show_help(page)
    :show_notebook(scroll) => @show_notebook(scroll)
    :close_dialog => @close_dialog()
    :ask_to_survey => @ask_to_survey()
    :ask_to_report => @ask_to_report()
    :ask_to_leave(exit) => @ask_to_leave(exit)
    :agree => @agree()
    :watch_the_truth => @watch_the_truth()
  }
}

pub fn moves_keep_the_secret(edit one: App, edit other: App, move: Move) -> ProofOnly<Bool>
    fails nothing {
  proved require one.looks_like(other)

  claim result

  one.make(move)
  other.make(move)
  proof_only(one.looks_like(other))
}

// The count of histories and the notice give away no more than the survey itself.
pub fn surveying_keeps_the_secret(edit one: App, edit other: App, place: Place) -> ProofOnly<Bool>
    fails nothing {
  proved require one.looks_like(other)

  claim result

  one.carry_out(:survey(place))
  other.carry_out(:survey(place))
  found_the_same = one.inquiry.surveys.last()?.age == other.inquiry.surveys.last()?.age
  proof_only(one.looks_like(other) or not found_the_same)
}
