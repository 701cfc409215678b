// The messages that tests in more than one file expect. They're written out here, and not taken
// from problem.stet, so that a slip there shows.
pub const no_feed = "a cut has no feed: it needs an F above zero, on this line or an earlier one"
pub const stale_feed = "a cut needs a new F, since its feed was given in other units"

pub const spindle_stopped = "a cut is made with the spindle stopped: it needs an M3 or M4 after an"
  + " M5 or M6, and an S above zero after an S0"

pub const no_tool_length =
  "this move needs a tool length, but G49 or M6 cancelled it, with no G43 since"

pub const lost_height = "the tool length may have changed at a G49 or M6, so this cut's height is"
  + " unknown: it needs a G0 or G1 to a Z in G90 first, with G43 in force"

pub const from_home_modes = "G53 needs G90 and G0 in force"
pub const hole_modes = "a hole needs G17 and G90 in force"
pub const hole_without_levels = "a cycle's first hole needs both a Z and an R"
pub const hole_without_depth = "a hole needs a Z below R"
pub const start_below_r = "the cutter starts this hole below R, so it may be in the work"
pub const cut_off = "the file may be cut off: it opens with '%', but has no M2, M30 or closing '%'"
pub const no_blocks = "the file has no blocks, so there's no program to check"

pub fn no_home(code: Str) -> Text {
  "{code} goes by machine zero, so give that with --home X,Y,Z"
}

pub fn during_cycle(words: Str) -> Text { "{words} can't be given while a drilling cycle lasts" }

// Each length comes with its unit.
pub fn radii_differ(start: Str, end: Str, tolerance: Str) -> Text {
  "arc rejected: start radius {start} and end radius {end}"
    + " differ by more than the tolerance, {tolerance}"
}

pub fn may_be_full_circle(step: Str) -> Text {
  "arc rejected: it may be a full circle to a machine, since it ends less than {step}"
    + " from its start along both axes of its plane"
}
