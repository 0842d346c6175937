// The three ways in which the search for steps can take a missing value.
import ./condition { Comparison, Truth }
import ./need { Need }

pub type Outlook =
  | sure     // It's never relied on, so the steps work whatever it is.
  | hopeful  // It meets every comparison, so if there are no steps, no real value has any.
  | open     // It's left undecided, to find out whether it has a bearing.

// Returns whether a step may set an option whose value is missing.
pub table Outlook.sets_missing_options(self) -> Bool {
  :sure or :open => true
  :hopeful       => false  // No step can improve on a value that meets every comparison.
}

// Returns whether a comparison might be met while one of its values is still missing.
pub table Outlook.might_meet_unknown(self) -> Bool {
  :sure             => false
  :hopeful or :open => true
}

// Returns what it takes for a comparison to have this answer, if a value is missing for good.
pub fn Outlook.need_of_unknown(self, comparison: Comparison, wanted: Truth) -> Need {
  match self {
    :sure => :any_of([])
    :hopeful => :all_of([])
    :open => :answer(comparison, wanted)
  }
}
