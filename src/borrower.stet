// Any one of the hall's borrowers, and what the bank calls them.
import ./crowd
import ./lore

// The goats, or an applicant's number.
pub type Borrower = Int where 0 <= it <= crowd.size

pub fn name(who: Int) -> Text {
  if who == lore.goats { "the gentleman" } else { "applicant {who}" }
}
