// What's known of the tool's tip, and which moves are refused for want of it.
//
// The path is the tip's, so a tool length that G43 applies shifts nothing. G49 or M6 cancels that
// length, which leaves every Z of the program in doubt. It also loses the tip's height, until a
// move finds it by going to a Z with a length in force.
part of modes

pub type Tip =
  | no_length_yet     // There's been no G43, so there's nothing to cancel or lose.
  | known             // A length is in force, and the position's Z is this tip's.
  | height_lost       // A length is in force, but the position's Z may be an earlier tool's.
  | length_cancelled  // The height is lost too.

// A line's G49 or M6 counts first, then its G43, and then its move, which is made in these modes.
fn Tip.after(self, block: Block, motion: Motion?, distance: Distance, drilling: Drilling?) -> Tip {
  cancels = block.cancels_length or block.changes_tool
  match self {
    :no_length_yet => if block.applies_length { :known } else { :no_length_yet }
    :known if not cancels => :known
    _ if (cancels or self is :length_cancelled) and not block.applies_length => :length_cancelled
    else => if can_find_height(block, motion, distance, drilling) { :known } else { :height_lost }
  }
}

// G28 and G53 go by the machine and not the tip, and a hole may return to the height that's lost.
fn can_find_height(block: Block, motion: Motion?, distance: Distance, drilling: Drilling?) -> Bool {
  goes_by_motion_code(block, drilling)
    and motion is some(:rapid | :linear)
    and has_absolute_z(block, distance)
}

// Says why too little is known of the tip for the block's move, if these are its line's modes.
pub fn Modes.tip_problem(self, block: Block) -> Problem? {
  match @tip {
    :length_cancelled if @needs_length(block) => :no_tool_length
    :length_cancelled | :height_lost if @needs_height(block) => :lost_height
    else => none
  }
}

fn Modes.needs_length(self, block: Block) -> Bool {
  @drilling is not none or (has_absolute_z(block, @distance) and block.home_code != :from_home)
}

fn Modes.needs_height(self, block: Block) -> Bool {
  goes_by_motion_code(block, @drilling) and @motion is some(:linear | :circular(_))
}

fn goes_by_motion_code(block: Block, drilling: Drilling?) -> Bool {
  block.home_code is none and drilling is none
}

fn has_absolute_z(block: Block, distance: Distance) -> Bool {
  block.target.z is not none and distance is :absolute
}

pub spec fn Tip.is_height_lost(self) -> Bool { self is :height_lost | :length_cancelled }

spec fn is_tip_in_force(now: Tip, before: Modes, block: Block) -> Bool {
  (now is :length_cancelled) == is_length_cancelled(block, before)
    and (now is :no_length_yet) == (before.tip is :no_length_yet and not block.applies_length)
    and now.is_height_lost() == leaves_height_lost(block, before)
}

// Says that the length is cancelled for this block's move.
pub spec fn is_length_cancelled(block: Block, before: Modes) -> Bool {
  not block.applies_length and match before.tip {
    :no_length_yet => false
    :known | :height_lost => block.cancels_length or block.changes_tool
    :length_cancelled => true
  }
}

// Says that the block drills a hole, or has a Z in G90, other than G53's.
pub spec fn needs_tool_length(block: Block, before: Modes) -> Bool {
  if asks_for_hole(block, before) { return true }
  block.target.z is not none
    and (block.distance else before.distance) is :absolute
    and block.home_code != :from_home
}

// A G49 or M6 loses the height before its own line's move, which may find it again.
spec fn leaves_height_lost(block: Block, before: Modes) -> Bool {
  loses = before.tip is not :no_length_yet and (block.cancels_length or block.changes_tool)
  finds = (block.motion else before.motion) is some(:rapid | :linear)
    and block.home_code is none
    and not is_in_cycle(block, before)
    and block.target.z is not none
    and (block.distance else before.distance) is :absolute
    and not is_length_cancelled(block, before)
  (before.tip.is_height_lost() or loses) and not finds
}

// This is for a block that goes by the motion code, and so isn't a G28, a G53 or a hole.
pub spec fn cuts_from_lost_height(block: Block, before: Modes) -> Bool {
  asks_for_move(block)
    and (block.motion else before.motion) != :rapid
    and leaves_height_lost(block, before)
}
