// What's generated for each line of a program.
import ./codes {
  CycleCode, DistanceCode, MotionCode, PlaneCode, RetractCode, SpindleCode, ToolWords, UnitCode,
}

pub type Coordinate = Int where -200 <= it <= 200
pub type Degrees = Int where 1 <= it <= 360
pub type Radius = Int where 1 <= it <= 100
pub type Hundredths = Int where 0 <= it <= 99
pub type Feed = Int where 0 <= it <= 5000
pub type Speed = Int where 0 <= it <= 3

// How many times 0.003 mm farther from its center an arc ends than it starts. That's never so near
// a tolerance that rounding could decide.
pub type Stray = Int where -5 <= it <= 5

pub data Step {
  motion: MotionCode?,
  plane: PlaneCode?,
  units: UnitCode?,
  distance: DistanceCode?,
  feed: Feed?,
  spindle: SpindleCode?,
  speed: Speed?,
  move: Move?,
}

// A straight move uses only `to`, in millimeters. An arc uses it only for a helix's depth.
pub data Move {
  to: [Coordinate?; 3],
  radius: (Radius, Hundredths),        // The hundredths are added,
  start_angle: (Degrees, Hundredths),  // and these are taken off.
  sweep: (Degrees, Hundredths),
  stray: Stray?,
  uses_r: Bool,
}

// A line such as a CAM system writes, which may also go home, change tools or drill.
pub data CamStep {
  step: Step,
  tool: ToolWords?,
  retract: RetractCode?,
  ends_cycle: Bool,
  action: Action,
}

// A `new_hole` has its G17, G90, code and levels. A `next_hole` takes its chance without them.
pub type Action =
  | plain
  | g28([Coordinate?; 3])
  | g53([Coordinate?; 3])
  | new_hole(Hole, CycleCode, Depth, RLevel)
  | next_hole(Hole)

pub data Hole {
  code: CycleCode?,
  over: [Coordinate?; 2],
  depth: Depth?,
  r_level: RLevel?,
  dwells: Bool,
}

// A dwell is written only beside a code.
pub fn Hole.has_words(self) -> Bool {
  self != Hole { code: none, over: [none, none], depth: none, r_level: none, dwells: @dwells }
}

// These two overlap a little, so that most holes go down, and a few don't.
pub type Depth = Int where -9 <= it <= -2
pub type RLevel = Int where -3 <= it <= 1
