// The proof that an inquiry keeps its source secret. The game never calls any of this.
part of inquiry

// Two searches that are still open, and in which the player knows the same. Their sources may
// differ.
pub spec fn Inquiry.looks_like(self, other: Inquiry) -> Bool {
  @report is none
    and other.report is none
    and @valley == other.valley
    and @surveys == other.surveys
    and @opening_count == other.opening_count
}

// Whatever the rest of the game asks of an open search, the answer doesn't depend on the source.
// Any new pub method belongs here too.
pub proof fn answers_keep_the_secret(one: Inquiry, other: Inquiry, place: Place) {
  require one.looks_like(other)

  claim one.surveys_left() == other.surveys_left()
  claim one.survey_at(place) == other.survey_at(place)
  claim one.survey_refusal(place) == other.survey_refusal(place)
  claim one.landing_refusal(place) == other.landing_refusal(place)
  claim one.revealed_source() == other.revealed_source()
}

// A survey gives away nothing but the age that it finds, even when it's refused.
pub fn surveys_keep_the_secret(
  edit one: Inquiry,
  edit other: Inquiry,
  place: Place,
) -> ProofOnly<Bool> fails nothing {
  proved require one.looks_like(other)

  claim result

  refusal = refusal_of(() => { _ = one.survey(place) })
  other_refusal = refusal_of(() => { _ = other.survey(place) })
  found_the_same = one.surveys.last()?.age == other.surveys.last()?.age
  proof_only(refusal == other_refusal and (one.looks_like(other) or not found_the_same))
}

// A report that's refused gives away nothing.
pub fn refused_reports_keep_the_secret(
  edit one: Inquiry,
  edit other: Inquiry,
  landing: Landing,
) -> ProofOnly<Bool> fails nothing {
  proved require one.looks_like(other)

  claim result

  refusal = refusal_of(() => one.file_report(landing))
  other_refusal = refusal_of(() => other.file_report(landing))
  proof_only(refusal == other_refusal and (one.looks_like(other) or refusal is none))
}

fn refusal_of(request: fn() fails Refusal) -> Refusal? {
  request() catch refusal { return refusal }
  none
}
