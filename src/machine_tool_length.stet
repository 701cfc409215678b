// Whether the machine knows where the tool's tip is. The path is the tip's, so a length that's in
// force shifts nothing, but one that's been cancelled leaves every Z of the program in doubt.
part of machine

// A program that has had no G43 doesn't rely on a length, so it has none to cancel.
pub type ToolLength = unused | in_force | cancelled

// Says that the length is cancelled for this block's move.
pub spec fn is_length_cancelled(block: Block, before: Modes) -> Bool {
  not block.applies_length and match before.tool_length {
    :unused => false
    :in_force => block.cancels_length or block.changes_tool
    :cancelled => true
  }
}

// Says that the block drills a hole, or has a Z in G90, other than G53's.
pub spec fn needs_tool_length(block: Block, before: Modes) -> Bool {
  if asks_for_hole(block, before) { return true }
  block.target.z is not none
    and (block.distance else before.distance) is :absolute
    and block.home_code != :from_home
}

fn ToolLength.after(self, block: Block) -> ToolLength {
  if block.applies_length { return :in_force }
  if self is :in_force and (block.cancels_length or block.changes_tool) { :cancelled } else { self }
}

fn check_tool_length(block: Block, modes: Modes) {
  if modes.tool_length is not :cancelled { return }
  if block.target.z is not none and modes.distance is :absolute { fail Problem.no_tool_length }
}
