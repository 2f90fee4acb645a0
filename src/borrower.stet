// Any one of the hall's borrowers, and what the bank calls them.
import ./crowd
import ./lore

// The goats, or an applicant's number.
pub type Borrower = Int where 0 <= it <= crowd.size

// A borrower is printed and read as the command line names them. The bank's own words are in
// `name`.
pub Borrower is Shown {
  fn text(self) -> Text {
    if self == lore.goats { "goats" } else { "{Int(self)}" }
  }
}

pub Borrower is FromText {
  misfit = "must be goats, or an applicant's number from 1 to 270"

  fn read(text: Str) -> Borrower? {
    if text == "goats" { lore.goats } else { crowd.Number.read(text) }
  }
}

pub fn name(who: Int) -> Text {
  if who == lore.goats { "the gentleman" } else { "applicant {who}" }
}
