import ./fixtures { landing, square, straight_valley }

fn dry_inquiry() -> Inquiry {
  Inquiry.new(straight_valley(:dry), landing("C5", 2022), [square("C5"), square("X16")])
}

test "surveys give ages in whole years, whichever season the patch took root in" {
  var inquiry = dry_inquiry()
  expect inquiry.surveys.map(found => found.age) == [some(4), none]
  expect inquiry.survey(square("H5")).age == 3  // mown there in summer 2023
  expect inquiry.survey(square("D5")).age == 3  // crept there that winter
  expect inquiry.survey(square("W5")).age == 0  // mown there this summer
  expect inquiry.survey(square("A1")) fails :no_surveys_left
}

test "a refused survey costs nothing" {
  var inquiry = dry_inquiry()
  expect inquiry.survey(square("C5")) fails :already_surveyed
  expect inquiry.survey(square(each("A8", "H2"))) fails :barren
  expect inquiry.surveys_left() == 3
}

test "the source is hidden until the one report is in" {
  var inquiry = dry_inquiry()
  expect inquiry.file_report(landing("A1", 2022)) fails :out_of_reach
  expect inquiry.revealed_source() is none

  inquiry.file_report(landing("C5", 2021))
  expect inquiry.report?.is_win == false and inquiry.revealed_source() == landing("C5", 2022)
  expect inquiry.file_report(landing("C5", 2022)) fails :closed
  expect inquiry.survey(square("D5")) fails :closed
}

test "another landing wins if it reproduces the valley, but not if it only fits the surveys" {
  (name, is_win) = each(("A7", true), ("A10", true), ("B7", false))
  var inquiry = Inquiry.new(straight_valley(:high), landing("A7", 2022), [square("A1")])
  expect survey.fits(weed_today(inquiry.valley, landing(name, 2022)), inquiry.surveys)
  inquiry.file_report(landing(name, 2022))
  expect inquiry.report?.is_win == is_win
}
