// Turns each generated step into a line of the program, and the rows and problems that it calls
// for.
import ../messages
import ./arcs { ChosenArc, choose_arc }
import ./codes { HomeCode, MotionCode }
import ./expected { Expected }
import ./options { Options }
import ./program { Program }
import ./state { OpenCycle, State }
import ./steps { CamStep, Coordinate, Hole, Move, Step }
import ./walk { Place, Point, Walk, chosen, place, walk_through, zero }

pub data Model {
  options: Options,
  state: State,
  program: Program = Program {},
  expected: Expected = Expected {},
  mistake: Text? = none,  // Why the line that's being written would stop the path.
}

pub fn Model.new(options: Options) -> Model {
  Model { options, state: State { at: options.start() } }
}

pub fn Model.take_step(edit self, step: Step) {
  @write_step(step)
  @program.end_line()
}

pub fn Model.take_cam_step(edit self, cam: CamStep) {
  if cam.retract is some(code) {
    @state.retract = code
    @program.write(code.name)
  }

  if cam.tool is some(words) {
    @state.apply_tool_words(words)
    @program.write(words.text)
  }

  match cam.action {
    :plain => {
      if cam.ends_cycle { @end_cycle() }
      @write_step(cam.step)
      @refuse_g43_in_cycle(cam)
    }
    :g28(to) | :g53(to) => {
      if cam.ends_cycle { @end_cycle() }
      @write_settings(cam.step)
      @go_by_home(if cam.action is :g28(_) { :g28 } else { :g53 }, to)
      @refuse_g43_in_cycle(cam)
    }
    :new_hole(hole, code, depth, r_level) => {
      @write_settings(Step { ..cam.step, motion: none, plane: :g17, distance: :g90 })
      @write_hole(cam, Hole { ..hole, code, depth, r_level })
    }
    :next_hole(hole) => {
      @write_settings(Step { ..cam.step, motion: none, plane: none })
      @write_hole(cam, hole)
    }
  }

  @program.end_line()
}

fn Model.write_step(edit self, step: Step) {
  @write_settings(step)
  move = step.move else return
  @end_cycle()
  if @state.motion is :g0 | :g1 { @go_straight(move) } else { @go_round(move) }
}

fn Model.write_settings(edit self, step: Step) {
  @state.apply_settings(step)
  if step.motion is some(code) { @program.write(code.name) }
  if step.plane is some(code) { @program.write(code.name) }
  if step.units is some(code) { @program.write(code.name) }
  if step.distance is some(code) { @program.write(code.name) }
  if step.feed is some(feed) { @program.write("F{feed}") }
  if step.spindle is some(code) { @program.write(code.name) }
  if step.speed is some(speed) { @program.write("S{speed}") }
}

fn Model.go_straight(edit self, move: Move) {
  if move.to.all(to => to is none) { return }
  var end = copy @state.at
  for axis, to in move.to { end[axis] = @write_position(axis, F64(to else continue)) }
  if move.to[2] is not none and @state.distance is :g90 { @state.tool.is_height_lost = false }
  if @state.motion is :g1 { @need_height() }
  @go_to(@state.motion, end)
}

fn Model.go_round(edit self, move: Move) {
  arc = choose_arc(chosen(@state.at), @state.plane, @state.motion, move)
  end = @write_arc(arc, is_helix: move.to[arc.plane.depth] is not none)
  @need_height()
  if arc.rejection(@state.units, @options.tolerance.millimeters) is some(reason) {
    @travel(arc.motion, end, none)
    @expected.rejected += 1
    @expected.add_problem(@program.line, reason)
  } else {
    @travel(arc.motion, end, arc.walk())
    @expected.add_arc_details(arc, @options.shown)
  }
}

// Returns the arc's end.
fn Model.write_arc(edit self, arc: ChosenArc, is_helix: Bool) -> Point {
  (right, up, depth) = (arc.plane.right, arc.plane.up, arc.plane.depth)
  to = arc.point_at(1)
  var end = copy @state.at

  // A full circle names neither end, since rounding one would leave a gap.
  if arc.sweep < arcs.full_turn {
    for axis in [right, up] { end[axis] = @write_position(axis, to[axis]) }
  }

  if is_helix { end[depth] = @write_position(depth, to[depth]) }
  if arc.uses_r {
    @write_length('R', if arc.sweep < arcs.half_turn { arc.radius } else { -arc.radius })
  } else {
    for axis in [right, up] {
      @write_length("IJK"[axis], arc.center()[axis] - arc.start[axis])
    }
  }

  end
}

fn Model.end_cycle(edit self) {
  if @state.cycle is not none { @program.write("G80") }
  @state.cycle = none
}

fn Model.go_by_home(edit self, code: HomeCode, to: [Coordinate?; 3]) {
  if to.all(position => position is none) { return }
  @program.write(code.label)
  if @options.home is none { @refuse(messages.no_home(code.label)) }
  if @state.cycle is not none { @refuse(messages.during_cycle(code.label)) }

  home = if @options.home is none { @state.at } else { @options.start() }
  var named = copy @state.at, homed = copy @state.at
  for axis, position in to {
    target = F64(position else continue)
    homed[axis] = home[axis]
    named[axis] = match code {
      :g28 => @write_position(axis, target)
      :g53 => @write_place("XYZ"[axis], target, home[axis])
    }
  }

  @go_to(:g0, named)
  match code {
    :g28 => @go_to(:g0, homed)
    :g53 => if @state.motion is not :g0 or @state.distance is :g91 {
      @refuse(messages.from_home_modes)
    }
  }
}

fn Model.write_cycle_code(edit self, hole: Hole) {
  code = hole.code else return
  @program.write(code.name)
  if code is :g73 | :g83 { @program.write("Q1") }
  if hole.dwells { @program.write("P0.5") }
  first = OpenCycle { code, first_height: @state.at[2] }
  @state.cycle = OpenCycle { ..@state.cycle else first, code }
}

fn Model.write_hole(edit self, cam: CamStep, hole: Hole) {
  @write_cycle_code(hole)
  @refuse_g43_in_cycle(cam)
  if not hole.has_words() { return }

  var cycle = @state.cycle else return
  var above = copy @state.at
  for axis, to in hole.over {
    above[axis] = @write_place("XY"[axis], F64(to else continue))
  }

  if hole.depth is some(depth) { cycle.depth = @write_place('Z', height_of(depth)) }
  if hole.r_level is some(level) { cycle.r_level = @write_place('R', height_of(level)) }
  @state.cycle = cycle
  @drill(cycle, above)
}

// This is exact in both units, and is never a height that another kind of move ends at.
fn height_of(level: Int) -> F64 { 1.27 * F64(level) + 0.00254 }

fn Model.drill(edit self, cycle: OpenCycle, above: Point) {
  @need_tool_length()
  if @state.plane is not :g17 or @state.distance is :g91 { @refuse(messages.hole_modes) }
  bottom = cycle.depth else return @refuse(messages.hole_without_levels)
  top = cycle.r_level else return @refuse(messages.hole_without_levels)
  if bottom.chosen >= top.chosen { @refuse(messages.hole_without_depth) }
  if above[2].chosen < top.chosen - 0.000001 { @refuse(messages.start_below_r) }

  (x, y) = (above[0], above[1])
  @go_to(:g0, above)
  @go_to(:g0, [x, y, top])
  @go_to(:g1, [x, y, bottom])
  if cycle.code is :g84 | :g85 { @go_to(:g1, [x, y, top]) }
  @go_to(:g0, [x, y, if @state.retract is :g99 { top } else { cycle.first_height }])
}

fn Model.go_to(edit self, motion: MotionCode, end: Point) {
  @travel(motion, end, walk_through([chosen(@state.at), chosen(end)]))
}

// Nothing else moves the cutter. `walk` is none for a rejected arc.
fn Model.travel(edit self, motion: MotionCode, end: Point, walk: Walk?) {
  start = replace(edit @state.at, end)
  if walk is not none and motion is not :g0 and @state.why_cut_is_unsafe() is some(reason) {
    @expected.add_problem(@program.line, reason)
  }

  ends_at_start = [0, 1, 2].all(axis => start[axis].written == end[axis].written)
  is_circle = motion is :g2 | :g3 and walk is not none
  if @options.moves_only and ends_at_start and not is_circle { return }
  @expected.add_row(@program.line, motion, @state, walk, @options.shown)
}

// Returns the place that the word leads to.
fn Model.write_position(edit self, axis: Int, to: F64) -> Place {
  if axis == 2 and @state.distance is :g90 { @need_tool_length() }
  @write_place("XYZ"[axis], to, if @state.distance is :g91 { @state.at[axis] } else { zero })
}

fn Model.write_place(edit self, letter: u8, to: F64, from: Place = zero) -> Place {
  @write_length(letter, to - from.chosen)
  place(to, @state.units, from)
}

fn Model.write_length(edit self, letter: u8, millimeters: F64) {
  @program.write("{Char(letter)}{@state.units.number(millimeters)}")
}

fn Model.refuse(edit self, reason: Str) {
  if @mistake is none { @mistake = reason }
}

fn Model.refuse_g43_in_cycle(edit self, cam: CamStep) {
  if @state.cycle is not none and cam.tool is some(words) and words.applies {
    @refuse(messages.during_cycle("G43"))
  }
}

fn Model.need_tool_length(edit self) {
  if @state.tool.is_length_cancelled { @refuse(messages.no_tool_length) }
}

fn Model.need_height(edit self) {
  if @state.tool.is_height_lost { @refuse(messages.lost_height) }
}
