import ./calendar { When }
import ./fixtures { landing, square, straight_valley }

// The page as one line.
fn prose(page: Page) -> Text { text(page).words().list().join(" ") }

test "the help says that a patch that's torn out still spreads its seed" {
  spring = When { year: 2022, season: :spring }
  weed = spread.weed_at(straight_valley(:high), landing("C7", 2021), spring)
  expect weed.at(square("C7")) is none and weed.at(square("G7")) == 2022
  expect prose(:rules).contains("tears out every patch on a bank, but still carries its seed")
}
