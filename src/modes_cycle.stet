// How long a drilling cycle lasts, and the levels that it keeps in force.
part of modes

// What's in force while a cycle lasts. A first hole that leaves out a level is refused.
pub data Drilling {
  cycle: Cycle,
  depth: Length?,
  r_level: Length?,
  start_height: Length,  // Where the cutter was before the first hole.
}

// `height` is the cutter's, before the block.
fn Modes.drilling_after(self, block: Block, units: Units, height: Length) -> Drilling? {
  if block.cycle is none and (block.ends_cycle or block.motion is not none) { return none }
  var drilling = @drilling
    else Drilling { cycle: try block.cycle, depth: none, r_level: none, start_height: height }
  if block.cycle is some(cycle) { drilling.cycle = cycle }
  if block.target.z is some(number) { drilling.depth = to_length(number, units) }
  if block.r_word is some(number) { drilling.r_level = to_length(number, units) }
  drilling
}

// Says that a cycle lasts on this block's line.
pub spec fn is_in_cycle(block: Block, before: Modes) -> Bool {
  block.cycle is not none
    or (before.drilling is not none and not block.ends_cycle and block.motion is none)
}

pub spec fn asks_for_hole(block: Block, before: Modes) -> Bool {
  block.cycle is not none or (is_in_cycle(block, before) and asks_for_move(block))
}

// The depth and R in force for a block in a cycle.
pub spec fn depth_for(block: Block, before: Modes) -> Int? {
  if block.target.z is some(number) { return exact_length(number, block.units else before.units) }
  if before.drilling is some(drilling) and drilling.depth is some(depth) { depth } else { none }
}

pub spec fn r_level_for(block: Block, before: Modes) -> Int? {
  if block.r_word is some(number) { return exact_length(number, block.units else before.units) }
  if before.drilling is some(drilling) and drilling.r_level is some(level) { level } else { none }
}

pub spec fn is_drilling_in_force(
  now: Drilling?,
  before: Modes,
  block: Block,
  height: Length,
) -> Bool {
  drilling = now else return not is_in_cycle(block, before)
  earlier = before.drilling
  is_in_cycle(block, before)
    and (block.cycle else earlier?.cycle) == drilling.cycle
    and drilling.depth == depth_for(block, before)
    and drilling.r_level == r_level_for(block, before)
    and drilling.start_height == (earlier?.start_height else height)
}
