// The rules for which of two plans is better, as README.md gives them.
import ./economy { RuleId }
import ./rounding { Rounding }

// The lower rank wins. Each field matters only where those above it are tied.
pub data Rank {
  open_leaks: Int,
  change_count: Int,
  emptied_lines: Int,
  affected_actions: Int,
  changes: List<ChangeRank>,  // in file order
}

pub Rank is Ordered

// A change to an earlier rule wins, and then the preferred way to change it.
pub data ChangeRank { rule: RuleId, preference: Int }

pub ChangeRank is Ordered

pub fn preference(written: Rounding, replacement: Rounding) -> Int {
  if replacement.multiple != written.multiple { return 1 }
  if replacement.is_per_unit != written.is_per_unit { return 7 }
  match replacement.mode {
    :half_up => 2
    :half_down => 3
    :half_even => 4
    :floor => 5
    :ceil => 6
  }
}
