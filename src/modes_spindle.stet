// Whether the spindle is stopped. A program that hasn't mentioned it may have had it started by
// hand, so only the program's own words count against it.
part of modes

// M6 stops a spindle that the program has started, unless an M3 or M4 shares its line.
spec fn is_spindle_in_force(now: Spindle?, before: Spindle?, block: Block) -> Bool {
  now == match block.spindle {
    some(_) => block.spindle
    none if block.changes_tool and before is some(:forward | :reverse) => :stopped
    none => before
  }
}

fn Modes.spindle_after(self, block: Block) -> Spindle? {
  if block.spindle is some(spindle) { return spindle }
  if block.changes_tool and @spindle is not none { :stopped } else { @spindle }
}

// Tapping starts the spindle, for its own holes only.
pub fn Modes.is_spindle_stopped(self) -> Bool {
  (@spindle == :stopped or @speed == 0) and @drilling?.cycle != :g84
}
