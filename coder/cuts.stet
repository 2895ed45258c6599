// Where a part's fixes are cut off from the rest of their round.

// `at_start` says that a drive comes in from the part before, and `at_end` that another part
// follows. A whole log has neither.
pub data Cuts { at_start: Bool = false, at_end: Bool = false }

// Returns the cuts that the items from `start` up to `end` reach, out of `count` in the part.
pub fn Cuts.reached_by(self, start: Int, end: Int, count: Int) -> Cuts {
  Cuts { at_start: @at_start and start == 0, at_end: @at_end and end == count }
}
