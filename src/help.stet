// The briefing that opens the game, and comes back at `?`. Each page fits a screen of 80 by 24.
import ./calendar
import ./inquiry
import ./spread

pub type Page = briefing | rules | map_and_keys

pub fn Page.next(self) -> Page? { Page.all.get(Int(self) + 1) }
pub fn Page.previous(self) -> Page? { Page.all.get(Int(self) - 1) }

pub table title(page: Page) -> Str {
  :briefing     => "Where the Weed Came Ashore"
  :rules        => "How the weed spreads"
  :map_and_keys => "The map and the keys"
}

pub fn text(page: Page) -> Text {
  match page {
    :briefing => """
      A purple weed is all over the valley, and the control team needs its
      source. It came ashore one winter from {calendar.first_year} to {spread.last_landing_year}, on a bank or a
      meadow by the river. You have the records of every flood, mowing and
      wind since, and a few surveys that give the true age of a patch.

      1. Land a guess with Enter, and step it forward with Space.
      2. See where it disagrees with the surveys. If its patches are too old,
         land it later or further away. If too young, earlier or nearer.
      3. The notebook, at b, keeps every landing you try, best first. Enter
         brings one back. Press m to map them, and try near the best.
      4. A few histories fit every survey, and the notebook says how many
         you've found. With two or more, d maps where they differ. Spend one
         of your {inquiry.survey_allowance} surveys there: s first says how many histories it will
         rule out. Tab and c compare any two guesses.
      5. Report with r. Guesses are free, but you get just one report. It
         wins if it gives every square today its true patch and age.

      Stuck? Press 1 to go to the first survey, in the year it took root.
      Step through that year, and follow its seed back a year at a time.
      """
    :rules => """
      The truth and your guesses follow the same rules, with no chance in
      them. A patch sets seed from the year after it takes root. Then:

      Spring  A low flood covers the banks, and a high one the meadows too.
              It carries seed east by the number in the records, and leaves
              it on both sides of the river, as many rows from the water as
              it began. A high flood tears out every patch on a bank, but
              still carries its seed.
      Summer  The mower picks up seed from each patch on its route, and drops
              it {spread.mower_carry} squares further along.
      Autumn  The wind blows seed from every patch, by the direction and the
              number in the records.
      Winter  Roots creep one square north, south, east and west.

      Seed takes root on any bare square but the river or a wood. A patch
      that's already there keeps its age.
      """
    :map_and_keys => """
      ~~ river    :  bank    .  meadow    ^^ wood    (blank) field
      4  a patch in your guess, by the age it will have today if it lasts
      4+ it took root this season           4@ your landing
      4? a survey (- is bare)               4✓ 4✗ your guess agrees, or not
       * seed from here reaches the cursor this season
      4  with m: the most surveys that a landing you tried there agrees with
      2  with d: how many answers the notebook's fitting histories give there
      2! no two of them give the same, so one survey tells them all apart

      arrows, hjkl  move               . or Space    next season
      Enter         land here          ,             previous season
      [ and ]       landing year       p             play or pause
      Tab           other guess        t             jump to today
      c             compare the two    1 to 9        go to a survey
      s             survey here        n             new valley
      r             report             q             quit
      b             notebook           ?             this help
      m             map your tries     d             where to survey
      """
  }
}
