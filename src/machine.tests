import ./helpers { block_of, mm, point }
import ./modes { Feed }

fn segments_of(program: Str, home: Point? = none) -> List<Segment> {
  var machine = Machine.new(0, home)
  program.lines().flat_map(line => machine.run(block_of(line)))
}

fn ends_of(program: Str, home: Point? = none) -> List<Point> {
  segments_of(program, home).map(segment => segment.end)
}

fn motions_of(program: Str, home: Point? = none) -> List<Motion> {
  segments_of(program, home).map(segment => segment.motion)
}

test "an axis that isn't named stays where it is" {
  expect ends_of("G0 X1 Y2 Z3\nY5\nG91 X1\nZ-1\nG90 X0")
    == [point(1, 2, 3), point(1, 5, 3), point(2, 5, 3), point(2, 5, 2), point(0, 5, 2)]
}

test "a setting applies from its own line until it's changed" {
  segments = segments_of("G0 X1\nX1 G1 G91 G20 G19 F10\nN3\nX1\nG21\nX1")
  in_inches = Modes {
    motion: :linear,
    plane: :yz,
    units: :inch,
    distance: :incremental,
    feed: Feed { per_minute: mm(254), units: :inch },
  }

  expect segments.map(segment => segment.modes)
    == [Modes { motion: :rapid }, in_inches, in_inches, Modes { ..in_inches, units: :mm }]
  expect segments.map(segment => segment.end.x) == [mm(1), mm(26.4), mm(51.8), mm(52.8)]
}

test "switching units, however often, doesn't move the cutter" {
  segments = segments_of("G0 X10 Y0.001\n{"G20\nG21\n".repeat(1000)}G20 Z1")
  expect segments.size == 2
  expect segments[1].start == point(10, 0.001, 0)
  expect segments[1].end == point(10, 0.001, 25.4)
}

test "small steps in inches add up exactly" {
  expect ends_of("G20 G91 G1\n{"X0.0001\n".repeat(10_000)}").last() == point(25.4, 0, 0)
}

expect segments_of("X1") fails Problem.no_motion

test "what's out of range is refused" {
  expect segments_of(
    each("G0 G20 X40000000", "G0 G91 Y-1000000000\nY-0.001", "G20 F40000000")
  ) fails Problem.out_of_range
}

fn last_arc(program: Str) -> Arc {
  some(Segment { shape: :arc(curve), .. }) = segments_of(program).last() else panic("no arc")
  curve
}

test "a center is given from the start, in the plane and units in force" {
  expect last_arc("G0 X1 Y2 Z3\n{each("G90", "G91")} G2 I3 J4 K0").center == point(4, 6, 3)
  expect last_arc("G0 X1 Y2 Z3 G18\nG3 K1 G20").center == point(1, 2, 28.4)
  expect last_arc("G19 G2\nY2 J1\nY0 J-1").center == point(0, 1, 0)
}

test "a center alone cuts a full circle, and a move to where the cutter is gets a segment" {
  expect last_arc("G2 I5").center == point(5, 0, 0)
  expect segments_of(each("G0 X0", "G1 G91 Z0")).map(segment => segment.shape) == [:straight]
}

test "an arc needs a center in its plane, and nothing else may have one" {
  expect segments_of(each("G2 X1", "G2 X2 I1\nX4", "G2 K0")) fails Problem.arc_without_center(:xy)
  expect segments_of("G18 G2 X2 I1 J1") fails Problem.center_off_plane(:zx)
  expect segments_of(each("G1 X2 I1", "G0 J1")) fails Problem.center_without_arc
}

test "an R is in the units in force, and isn't modal" {
  expect last_arc("G20 G18 G3 Z1 X1 R1").center == point(25.4, 0, 0)
  expect segments_of("G2 X2 R1\nX4") fails Problem.arc_without_center(:xy)
  expect segments_of("G2 X2 R1 I1") fails Problem.center_and_radius
  expect segments_of("G1 X2 R1") fails Problem.center_without_arc
}

const far_corner = point(-30, -20, 50)

test "G28 goes by way of the point that's named, and takes only those axes home" {
  expect ends_of("G0 X1 Y2 Z3\nG28 X4 Z5", far_corner)[1..] == [point(4, 2, 5), point(-30, 2, 50)]
  expect ends_of("G0 X1 Y2 Z3\nG28 Y1 G91 G20", far_corner)[1..]
    == [point(1, 27.4, 3), point(1, -20, 3)]
}

test "G28 neither needs nor changes the motion code, though one on its line is kept" {
  expect segments_of("G28 X0\nX1", far_corner) fails Problem.no_motion
  expect motions_of(each("G1\nG28 X0\nX1", "G1 G28 X0\nX1"), far_corner)
    == [:rapid, :rapid, :linear]
  expect motions_of("G2\nG28 X0", far_corner) == [:rapid, :rapid]
}

test "G53 measures from home, on its own line only" {
  expect ends_of("G0 X1 Y2 Z3\nG53 X4 Z-5\nG20 G53 Y1\nX1", far_corner)[1..]
    == [point(-26, 2, 45), point(-26, 5.4, 45), point(25.4, 5.4, 45)]
}

test "G53 needs G90 and G0" {
  expect segments_of(
    "{each("", "G1", "G2", "G0 G91")}{each(" ", "\n")}G53 Z0",
    far_corner,
  ) fails Problem.from_home_modes
}

test "a missing home is named before anything else that a move lacks" {
  expect segments_of(each("G28 X0", "G91 G28 Z0", "G0 G53 Z0", "G91 G53 Z0")) fails Problem.no_home(
    _
  )
}

expect segments_of("G0 G53 Z1000000000", far_corner) fails Problem.out_of_range

expect ends_of("G0 G43 H7 Z5\nG43 H8\nX1") == [point(0, 0, 5), point(1, 0, 5)]

test "G49 or M6 cancels the length, for a Z in G90 on its own line or a later one" {
  move = each("G0 Z5", "G1 X1 Z0", "G2 I1 Z-1", "G28 Z0")
  expect segments_of(
    "G43 H1\n{each("G49", "T2 M6")}{each(" ", "\nG0 X1\n")}{move}",
    far_corner,
  ) fails Problem.no_tool_length
}

test "other rapids need no length" {
  move = each("G0 X1 Y1", "G91 G0 Z5", "G91 G28 Z0", "G28 X0", "G0 G53 Z0")
  expect not segments_of("G43 H1\nG49 M6\n{move}", far_corner).is_empty()
}

test "nothing is cancelled before the first G43, or after the next" {
  start = each("G49\nM6", "G43 H1\nG49\nG43 H2", "G43 H1\nM6 G43 H2", "G43 H1\nG43 H2 M6")
  expect ends_of("{start}{each(" ", "\n")}G0 Z5") == [point(0, 0, 5)]
}

const cuts_from_here: List<Text> = [
  "G1 X1", "G91 G1 X0", "G91 G1 Z-1", "G2 I1", "G91 G3 I1 Z-1", "G18 G2 I1", "G2 X9 I1",
]

test "after a G43, each G49 or M6 loses the height, even beside another G43" {
  change = each("G49", "M6", "M6 G43 H2", "G49\nG43 H1", "M6\nG43 H2 G0 Z5\nG43 H3 M6")
  expect segments_of(
    "G43 H1\n{change}{each(" ", "\n")}{each(cuts_from_here)}"
  ) fails Problem.lost_height
}

test "no height is lost on or before the first G43's line, or by a G43 alone" {
  start = each("G49 M6", "M6\nG43 H1", "M6 G43 H1", "G43 H1\nG43 H2")
  expect segments_of("{start}{each(" ", "\n")}{each(cuts_from_here)}").size == 1
}

test "a G0 or G1 to a Z in G90 finds the height, even on the line that lost it" {
  move = each("G0 Z5", "G1 Z5", "Z0", "G80 X1 Z5")
  program = "G0 G43 H1\nM6 G43 H2{each(" ", "\n")}{move}\n{each(cuts_from_here)}"
  expect segments_of(program).size == 2
}

test "a helix doesn't find the height" {
  expect segments_of("G43 H1\nM6 G43 H2\nG3 I1 Z-1") fails Problem.lost_height
}

test "other rapids and holes are traced, but don't find the height" {
  move = each("G0 X1", "G91 G0 Z5", "G0 G28 Z5", "G1 G28 Z5", "G0 G53 Z0", "G81 Z-1 R0\nZ-2")
  program = "G1 G43 H1\nM6 G43 H2\n{move}\nG80 G90"
  expect segments_of(program, far_corner) succeeds
  expect segments_of("{program}\nG1 X2", far_corner) fails Problem.lost_height
}

// This leaves the cutter at X1 Y0 Z10, in a cycle.
const first_hole = "G0 Z10\nG81 X1 Z-5 R2"

fn heights_of(program: Str) -> List<F64> { ends_of(program).map(end => F64(end.z) / 1e9) }

test "a hole goes over, down to R, in and out, and only G84 and G85 cut on the way out" {
  expect ends_of(first_hole)[1..]
    == [point(1, 0, 10), point(1, 0, 2), point(1, 0, -5), point(1, 0, 10)]
  expect motions_of("{each("G81", "G82")} Z-5 R0") == [:rapid, :rapid, :linear, :rapid]
  expect motions_of("{each("G84", "G85")} Z-5 R0") == [:rapid, :rapid, :linear, :linear, :rapid]
}

test "each line with a cycle code, X, Y, Z or R drills, and no other does" {
  expect segments_of("{first_hole}\n{each("G82", "X1", "Y2", "Z-6", "R3")}").size == 9
  expect segments_of("{first_hole}\n{each("F9", "G99", "G20", "G4 P1", "G18 G91", "M6")}").size == 5
}

test "the depth and R keep their real lengths, through changes of units and cycle code" {
  expect heights_of("{first_hole}\nG20\nG85 X1\nZ-1")[5..]
    == [10, 2, -5, 2, 10, 10, 2, -25.4, 2, 10]
}

test "G98 goes back to the height from before the first hole, and G99 outlasts a cycle" {
  expect heights_of("G99 {first_hole}\nG82 G98 R1")[4..] == [2, 2, 1, -5, 10]
  expect heights_of("G99 {first_hole}\nG80\nG81 Z-5 R1\nG98 X2")[5..] == [2, 1, -5, 1, 1, 1, -5, 2]
}

test "G80 restores the motion code, G0 to G3 replace it, and both forget the levels" {
  expect motions_of("G1\nG81 Z-5 R0\nG80 X2")[4..] == [:linear]
  expect motions_of("{first_hole}\nG1\nZ2")[5..] == [:linear]
  expect segments_of("G81 Z-5 R0\nG80 X2") fails Problem.no_motion
  expect segments_of(
    "{first_hole}\n{each("G80", "G0", "G3")}\nG81 {each("", "Z-5", "R2")}"
  ) fails Problem.hole_without_levels
}

test "a hole needs G17, G90, a Z below R, and a start that isn't below R" {
  expect segments_of(
    "{first_hole}\n{each("G18", "G19", "G91")}{each(" ", "\n")}X2"
  ) fails Problem.hole_modes
  expect segments_of("{first_hole}\n{each("Z2", "Z3", "R-5")}") fails Problem.hole_without_depth
  expect segments_of("{first_hole}\nR10.00000001") fails Problem.start_below_r
  expect heights_of("{first_hole}\nR10")[5..] == [10, 10, -5, 10]
}

test "I, J, K, G28, G43 and G53 are refused while a cycle lasts, but not on its G80's line" {
  move = each("G28 Z0", "G53 Z0", "G43 H1", "G43 H1 Z-6")
  expect segments_of(
    "{first_hole}\n{each("", "G82")} {move}",
    far_corner,
  ) fails Problem.during_cycle(_)
  expect segments_of("{first_hole}\n{each("I1", "X2 J0", "K3")}") fails Problem.during_cycle(_)
  expect segments_of("{first_hole}\n{each("G80", "G0")} {move}", far_corner) succeeds
}

test "a hole needs its tool length, even with no Z on its line" {
  expect segments_of(
    "G43 H1\n{first_hole}\n{each("G49", "M6")}{each(" ", "\n")}X2"
  ) fails Problem.no_tool_length
}
