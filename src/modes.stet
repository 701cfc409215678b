// The modal settings, and how each block changes them.
part modes_cycle, modes_spindle, modes_tip

import ./block { Block, Cycle, Distance, Motion, Retract, Spindle, asks_for_move }
import ./length { Length, Number, Units, exact_length }
import ./problem { Problem }
import ./space { Plane }

// The settings that stay in force until they're changed, with their values at the start.
pub data Modes {
  motion: Motion? = none,  // A cycle leaves this alone, so that it's in force again after G80.
  plane: Plane = :xy,
  units: Units = :mm,
  distance: Distance = :absolute,
  feed: Feed? = none,
  spindle: Spindle? = none,
  speed: Number? = none,
  tip: Tip = :no_length_yet,
  drilling: Drilling? = none,
  retract: Retract = :to_start,
}

// `units` are those that it was given in. When they change, some machines keep the feed's real
// speed, and others its number.
pub data Feed { per_minute: Length, units: Units }

// Returns the modes for the block's own move. `height` is the cutter's, before the block.
pub fn Modes.after(self, block: Block, height: Length) -> Modes {
  motion = block.motion else @motion
  units = block.units else @units
  distance = block.distance else @distance
  drilling = @drilling_after(block, units, height)
  Modes {
    motion,
    plane: block.plane else @plane,
    units,
    distance,
    feed: if block.feed is some(number) {
      Feed { per_minute: to_length(number, units), units }
    } else {
      @feed
    },
    spindle: @spindle_after(block),
    speed: block.speed else @speed,
    tip: @tip.after(block, motion, distance, drilling),
    drilling,
    retract: block.retract else @retract,
  }
}

pub fn to_length(number: Number, units: Units) -> Length {
  units.length(number) else fail Problem.out_of_range
}

// Each setting is the block's if it gives one, and otherwise stays as it was.
pub spec fn are_in_force(now: Modes, before: Modes, block: Block) -> Bool {
  now.motion == (if block.motion is none { before.motion } else { block.motion })
    and now.plane == (block.plane else before.plane)
    and now.units == (block.units else before.units)
    and now.distance == (block.distance else before.distance)
    and is_spindle_in_force(now.spindle, before.spindle, block)
    and now.speed == (if block.speed is none { before.speed } else { block.speed })
    and is_tip_in_force(now.tip, before, block)
    and now.retract == (block.retract else before.retract)
    and match block.feed {
      none => now.feed == before.feed
      some(number) => now.feed is some(feed)
        and feed.per_minute == exact_length(number, now.units)
        and feed.units == now.units
    }
}
