// Whether the machine knows where the tool's tip is. The path is the tip's, so a length that's in
// force shifts nothing, but one that's been cancelled leaves every Z of the program in doubt.
//
// A new tool or length also puts the tip at an unknown height, until a move sends it to a Z.
part of machine

// A program that has had no G43 doesn't rely on a length, so it has none to cancel.
pub type ToolLength = unused | in_force | cancelled

// Says that the length is cancelled for this block's move.
pub spec fn is_length_cancelled(block: Block, before: Modes) -> Bool {
  not block.applies_length and match before.tool_length {
    :unused => false
    :in_force => block.cancels_length or block.changes_tool
    :cancelled => true
  }
}

// Says that the block drills a hole, or has a Z in G90, other than G53's.
pub spec fn needs_tool_length(block: Block, before: Modes) -> Bool {
  if asks_for_hole(block, before) { return true }
  block.target.z is not none
    and (block.distance else before.distance) is :absolute
    and block.home_code != :from_home
}

// A G49 or M6 loses the height before its own line's move, which may find it again.
spec fn leaves_height_lost(block: Block, before: Modes) -> Bool {
  loses = before.tool_length is not :unused and (block.cancels_length or block.changes_tool)
  finds = (block.motion else before.motion) is some(:rapid | :linear)
    and block.home_code is none
    and not is_in_cycle(block, before)
    and block.target.z is not none
    and (block.distance else before.distance) is :absolute
    and not is_length_cancelled(block, before)
  (before.is_height_lost or loses) and not finds
}

// This is for a block that goes by the motion code, and so isn't a G28, a G53 or a hole.
spec fn cuts_from_lost_height(block: Block, before: Modes) -> Bool {
  asks_for_move(block)
    and (block.motion else before.motion) != :rapid
    and leaves_height_lost(block, before)
}

fn ToolLength.after(self, block: Block) -> ToolLength {
  if block.applies_length { return :in_force }
  if @is_ended_by(block) { :cancelled } else { self }
}

fn ToolLength.is_ended_by(self, block: Block) -> Bool {
  self is not :unused and (block.cancels_length or block.changes_tool)
}

// G28 and G53 go by the machine and not the tip, and a hole may return to the height that's lost.
fn sets_height(block: Block, modes: Modes) -> Bool {
  if block.home_code is not none or modes.drilling is not none { return false }
  block.target.z is not none
    and modes.motion is some(:rapid | :linear)
    and modes.distance is :absolute
    and modes.tool_length is :in_force
}

fn check_tool_length(block: Block, modes: Modes) {
  if modes.tool_length is not :cancelled { return }
  if block.target.z is not none and modes.distance is :absolute { fail Problem.no_tool_length }
}
