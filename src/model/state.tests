// What the model takes a machine to remember from one line to the next.
import ../messages
import ./codes { CycleCode, DistanceCode, MotionCode, PlaneCode, RetractCode, ToolWords, Unit }
import ./steps { Step }
import ./walk { Place, Point }

pub data State {
  at: Point,
  motion: MotionCode = :g0,
  plane: PlaneCode = :g17,
  units: Unit = :mm,
  distance: DistanceCode = :g90,
  feed: Feed? = none,
  spindle: Spindle = Spindle {},
  tool: Tool = Tool {},
  cycle: OpenCycle? = none,
  retract: RetractCode = :g98,
}

pub data Feed { millimeters: F64, given_in: Unit }
pub data Spindle { has_started: Bool = false, is_stopped: Bool = false, is_at_s0: Bool = false }

pub data Tool {
  has_used_g43: Bool = false,
  is_length_cancelled: Bool = false,
  is_height_lost: Bool = false,
}

pub data OpenCycle {
  code: CycleCode,
  depth: Place? = none,
  r_level: Place? = none,
  first_height: Place,
}

pub fn State.apply_settings(edit self, step: Step) {
  if step.motion is some(code) {
    @motion = code
    @cycle = none
  }

  if step.plane is some(code) { @plane = code }
  if step.units is some(code) { @units = code.unit }
  if step.distance is some(code) { @distance = code }
  if step.feed is some(feed) {
    @feed = Feed { millimeters: F64(feed) * @units.millimeters, given_in: @units }
  }

  if step.spindle is some(code) {
    @spindle.is_stopped = code is :m5
    if code is not :m5 { @spindle.has_started = true }
  }

  if step.speed is some(speed) { @spindle.is_at_s0 = speed == 0 }
}

pub fn State.apply_tool_words(edit self, words: ToolWords) {
  if words is :m6 | :g43_with_m6 and @spindle.has_started { @spindle.is_stopped = true }
  if words is not :g43 and @tool.has_used_g43 { @tool.is_height_lost = true }
  if words.applies {
    (@tool.has_used_g43, @tool.is_length_cancelled) = (true, false)
  }

  if words.cancels and @tool.has_used_g43 { @tool.is_length_cancelled = true }
}

pub fn State.why_cut_is_unsafe(self) -> Text? {
  feed = @feed else return messages.no_feed
  if feed.millimeters == 0 { return messages.no_feed }
  if feed.given_in != @units { return messages.stale_feed }
  is_still = (@spindle.is_stopped or @spindle.is_at_s0) and @cycle?.code != :g84
  if is_still { messages.spindle_stopped } else { none }
}
