// What the search finds in an economy as it's written. `check` and `fix` both begin with this, and
// judge each change against it.
import ./economy { Economy }
import ./market { Market }
import ./meaning { can_leak, is_inside }
import ./rounding { Batch }
import ./search { Length, Loop, is_within, misses_none }

pub type Survey {
  pub readonly game: Economy,
  pub readonly max_length: Length,
  pub readonly max_batch: Batch,
  pub readonly shops: Market,
  pub readonly loops: List<Loop>,  // all that were found, whatever their cause, and intended or not
  // The marked loops that can gain, even if a shorter loop hides them.
  pub readonly paying_marks: List<Loop>,
}
  claim @shops.stands_for(@game, @max_batch) and @shops.keeps_to(@game, @max_batch)
  claim every actions in @loops { can_leak(@game, actions, @max_batch) }
  claim misses_none(@loops, @shops, @max_length)
  claim every marked in @paying_marks {
    @game.intended.has(marked) and can_leak(@game, marked, @max_batch)
  }
  claim every marked in @game.intended {
    if marked.size <= @max_length and can_leak(@game, marked, @max_batch) {
      @paying_marks.has(marked)
    }
  }

pub fn Survey.new(game: Economy, max_length: Length, max_batch: Batch) -> Survey {
  claim if succeeds {
    result.game == game and result.max_length == max_length and result.max_batch == max_batch
  }

  shops = Market(game, max_batch)
  loops = search.leaking_loops(shops, max_length)

  // Within the limits, some actions can gain exactly when a loop that was found is among them.
  paying_marks = game.intended.filter(marked => loops.any(inner => is_within(inner, marked)))
  prove every marked in game.intended {
    every inner in loops {
      if is_inside(inner, marked) { can_leak(game, marked, max_batch) }
    }
  } by {
    meaning.longer_forms_leak(game, inner, marked, max_batch)
  }

  Survey { game, max_length, max_batch, shops, loops, paying_marks }
}

// Of the loops that are found only after a plan, returns those that count against it. A marked loop
// doesn't if it could already gain, since the plan has only brought it to light.
pub fn Survey.new_leaks_among(self, newly_found: [Loop]) -> List<Loop> {
  newly_found.filter(actions => not @paying_marks.has(actions))
}
