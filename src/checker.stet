// Checks a program a line at a time, and decides how far its path can be trusted.
//
// After a line that wasn't understood, nobody knows where the cutter is, so tracing stops there.
// The later lines are still read, for whatever is wrong with their own words. A rejected arc, or
// a cut with a bad feed or a stopped spindle, doesn't stop the tracing, since its end is known.
import ./block { BadBlock, Block }
import ./length { Length }
import ./machine { Machine }
import ./modes { Modes }
import ./problem { Problem }
import ./segment { Segment, has_uniform_cuts, is_unbroken }
import ./space { Point }
import ./words { BadLine, Word }

pub data Finding { line: Int, problem: Problem }

// A program that `%` opens needs an end, and a fragment doesn't.
type Stage = not_begun | running(needs_end: Bool) | ended(line: Int)

pub type Checker {
  machine: Machine,
  stage: Stage = :not_begun,
  pub readonly has_block: Bool = false,
  pub readonly line: Int = 0,  // The number of the line that was read last.
  pub readonly stopped_at: Int? = none,
  pub readonly findings: List<Finding> = [],
}
  // Tracing never stops without a problem to show for it.
  claim if @stopped_at is not none { @findings.size > 0 }

pub fn Checker.new(tolerance: Length, home: Point?) -> Checker {
  claim result.machine.tolerance == tolerance and result.machine.home == home
  claim result.machine.position == (home else space.origin)
  claim result.machine.modes == Modes {
    motion: none,
    plane: :xy,
    units: :mm,
    distance: :absolute,
    feed: none,
    spindle: none,
    speed: none,
    tip: :no_length_yet,
    drilling: none,
    retract: :to_start,
  }

  claim result.stage is :not_begun and result.stopped_at is none and result.findings.is_empty()
  claim result.line == 0 and not result.has_block

  Checker { machine: Machine.new(tolerance, home) }
}

// Where the cutter is, after the last line that was traced.
pub fn Checker.position(self) -> Point { @machine.position }

// Reads the program's next line, and returns its segments if they can be trusted. Its claims are
// grouped by the rule that they serve, and each group begins with that rule's name.
pub fn Checker.read(edit self, text: [u8]) -> List<Segment> {
  // Lines are counted, and nothing that was found is lost.
  claim @line == old @line + 1
  claim @findings.size >= old @findings.size and @findings[..old @findings.size] == old @findings

  // Stopping: tracing goes on only past a line that was read in full, and has only supported words.
  claim if @stopped_at is none { is_understood(text) }

  // Before the program's end, a good line doesn't stop it.
  claim if old @stopped_at is none and old @stage is not :ended(_) and is_good(text, old @machine) {
    @stopped_at is none
  }

  // Once it has stopped, it never starts again, and there are no more segments.
  claim if old @stopped_at is not none { @stopped_at == old @stopped_at }
  claim if @stopped_at is not none { result.is_empty() }

  // Failing: a line that isn't understood gets a problem, even after tracing has stopped.
  claim if @findings.size == old @findings.size { is_understood(text) }

  // Every unsupported word is named on its line, even a malformed line, or after tracing stops.
  claim every word in words_on(text) {
    block.is_supported(word)
      or @findings.has(Finding { line: @line, problem: block.unsupported(word) })
  }

  // Nothing can be wrong with a line unless the check fails. The exit code's proof rests on this.
  claim is_clean(text, result) or not @findings.is_empty()

  // Rejected arcs and unsafe cuts: a line with either has just one problem, and any other line
  // that's traced has none.
  claim if is_rejected(result) or why_unsafe(result) is not none {
    @findings.size == old @findings.size + 1
  }

  claim if @stopped_at is none and not is_rejected(result) and why_unsafe(result) is none {
    @findings == old @findings
  }

  // That problem is the arc's rejection, or else the first thing that's wrong with the cut.
  claim every segment in result {
    if segment.shape is :rejected(fault) {
      @findings.last()
        == Finding { line: @line, problem: :rejected_arc(fault, segment.modes.units) }
    }
  }

  claim if why_unsafe(result) is some(problem) and not is_rejected(result) {
    @findings.last() == Finding { line: @line, problem }
  }

  // Segments: while tracing goes on, they and the machine do just what the line's words ask.
  claim if @stopped_at is none {
    block.is_meaning(block_on(text), words_on(text))
      and machine.is_step(old @machine, block_on(text), @machine, result)
  }

  // The cutter gets from one place to the next only along the segments, even once tracing stops.
  claim is_unbroken(result, old @machine.position, @machine.position)

  // Units: whatever else a line does, such as switch units, it can't move an axis that it doesn't
  // name, except that a hole may leave the cutter at another height.
  claim block.has_letter(words_on(text), 'X') or @machine.position.x == old @machine.position.x
  claim block.has_letter(words_on(text), 'Y') or @machine.position.y == old @machine.position.y
  claim block.has_letter(words_on(text), 'Z')
    or @machine.position.z == old @machine.position.z
    or (@machine.modes.drilling is not none and block.names_hole(words_on(text)))

  // Holes: each is cut straight down, and nothing else in a cycle goes into the work.
  claim if @stopped_at is none
      and @machine.modes.drilling is not none
      and block.names_hole(words_on(text)) {
    machine.has_plunge(result)
  }

  claim every segment in result { machine.spares_the_work(segment) }

  // Home and the tool's tip: no line is traced that needs a missing home.
  claim if @stopped_at is none and block.has_home_code(words_on(text)) { @machine.home is not none }

  // With the tool length cancelled, none is that drills, or that has a Z in G90 without G53.
  claim if @stopped_at is none and @machine.modes.tip is :length_cancelled {
    (@machine.modes.drilling is none or result.is_empty())
      and if block.has_letter(words_on(text), 'Z') and @machine.modes.distance is :absolute {
        block.has_code(words_on(text), 'G', 53)
      }
  }

  // From a lost height, nothing cuts but a hole, or a G1 that sends a tip of known length to a Z.
  claim if is_height_in_doubt(text, old @machine.modes) {
    every segment in result {
      segment.motion is :rapid
        or segment.modes.drilling is not none
        or (segment.motion is :linear
          and block.has_letter(words_on(text), 'Z')
          and segment.modes.distance is :absolute
          and segment.modes.tip is :known | :height_lost)
    }
  }

  // Whole files: only a line with words counts as a block, and only a `%` before any block calls
  // for an end.
  claim if @stopped_at is none {
    @has_block == (old @has_block or is_block(text))
      and @stage == stage_after(old @stage, text, @line)
  }

  // A block ends the program if it has M2 or M30, and not otherwise. None is traced after the end,
  // and the program never starts again.
  claim if @stopped_at is none and words_on(text).size > 0 {
    old @stage is not :ended(_) and (@stage is :ended(_)) == block.has_end(words_on(text))
  }

  claim if old @stage is :ended(_) { @stage is :ended(_) }

  @line += 1
  @follow(text) catch failure {
    match failure {
      Problem(problem) => @report(problem)
      BadBlock(bad) => @report_all(bad.problems)
      BadLine(bad) => {
        // With part of the line unread, its words can't be judged together, but each can alone.
        @report_all(bad.problems + block.problems_with_each(bad.words))
      }
    }

    if @stopped_at is none { @stopped_at = @line }
    []
  }
}

// Looks for what's missing from the whole file, once its last line has been read.
pub fn Checker.finish(edit self) {
  claim identical(self, Checker { ..old self, findings: @findings })

  // No file passes with no block, or while its end is still due.
  claim if @findings.is_empty() { @has_block and not @awaits_end() }

  spec last_line = max(old @line, 1)
  claim @findings
    == old @findings
      + if @stopped_at is not none {
        []
      } else if not @has_block {
        [Finding { line: last_line, problem: :no_blocks }]
      } else if @stage is :running(true) {
        [Finding { line: last_line, problem: :cut_off }]
      } else {
        []
      }

  if @stopped_at is not none { return }
  line = max(@line, 1)
  if not @has_block {
    @findings.push(Finding { line, problem: :no_blocks })
  } else if @stage is :running(true) {
    @findings.push(Finding { line, problem: :cut_off })
  }
}

pub spec fn Checker.has_begun(self) -> Bool { @stage is not :not_begun }
pub spec fn Checker.awaits_end(self) -> Bool { @stage is :running(true) }

// By `stage_after`, that takes an M2 or M30, or a `%` that comes after the program's start.
pub spec fn Checker.has_ended(self) -> Bool { @stage is :ended(_) }

pub spec fn is_block(text: [u8]) -> Bool { words_on(text).size > 0 }

// Says that the line was read in full, that its words are all supported, and that it has no
// rejected arc, and no unsafe cut.
pub spec fn is_clean(text: [u8], path: [Segment]) -> Bool {
  opaque
  is_understood(text)
    and not is_rejected(path)
    and why_unsafe(path) is none
    and every word in words_on(text) { block.is_supported(word) }
}

// The words that can be read on a line, whatever else is wrong with it.
spec fn words_on(text: [u8]) -> [Word] {
  line = words.read_line(text) catch bad { return bad.words }
  if line is :words(list) { list } else { [] }
}

spec fn block_on(text: [u8]) -> Block {
  if not is_block(text) { return Block {} }
  block.read_block(words_on(text)) catch _ { Block {} }
}

pub spec fn is_percent_sign(text: [u8]) -> Bool {
  line = words.read_line(text) catch _ { return false }
  line is :percent_sign
}

spec fn stage_after(before: Stage, text: [u8], line: Int) -> Stage {
  match before {
    :ended(_) => before
    _ if block.has_end(words_on(text)) => :ended(line)
    :running(_) => if is_percent_sign(text) { :ended(line) } else { before }
    :not_begun if is_percent_sign(text) => :running(true)
    :not_begun => if is_block(text) { :running(false) } else { before }
  }
}

spec fn is_understood(text: [u8]) -> Bool {
  line = words.read_line(text) catch _ { return false }
  :words(list) = line else return true
  if list.is_empty() { return true }
  _ = block.read_block(list) catch _ { return false }
  true
}

spec fn is_good(text: [u8], before: Machine) -> Bool {
  _ = words.read_line(text) catch _ { return false }
  meant = block.read_block(words_on(text)) catch _ { return false }
  machine.is_well_formed(meant, before) and machine.is_within_100_km(before, meant)
}

// Says that the height was lost before the line, or is lost on it.
spec fn is_height_in_doubt(text: [u8], before: Modes) -> Bool {
  has_change = block.has_code(words_on(text), 'G', 49) or block.has_code(words_on(text), 'M', 6)
  before.tip.is_height_lost() or (before.tip is not :no_length_yet and has_change)
}

spec fn is_rejected(path: [Segment]) -> Bool {
  any segment in path { segment.shape is :rejected(_) }
}

// The first thing that's wrong with how the path is cut.
spec fn why_unsafe(path: [Segment]) -> Problem? {
  if has_no_feed(path) { return :no_feed }
  if has_stale_feed(path) { return :stale_feed }
  if has_stopped_spindle(path) { :spindle_stopped } else { none }
}

// Says that there's a move other than a rapid, and that no feed above zero is in force for it.
spec fn has_no_feed(path: [Segment]) -> Bool {
  any segment in path {
    segment.motion is :linear | :circular(_)
      and not (segment.modes.feed is some(feed) and feed.per_minute > 0)
  }
}

spec fn has_stale_feed(path: [Segment]) -> Bool {
  any segment in path {
    segment.motion is :linear | :circular(_)
      and segment.modes.feed is some(feed)
      and feed.units != segment.modes.units
  }
}

spec fn has_stopped_spindle(path: [Segment]) -> Bool {
  any segment in path {
    segment.motion is :linear | :circular(_)
      and (segment.modes.spindle is some(:stopped) or segment.modes.speed is some(0))
      and not (segment.modes.drilling is some(drilling) and drilling.cycle is :g84)
  }
}

fn Checker.follow(edit self, text: [u8]) -> List<Segment> {
  match words.read_line(text) {
    :percent_sign => {
      @stage = match @stage {
        :not_begun => :running(needs_end: true)
        :running(_) => :ended(@line)
        :ended(line) => :ended(line)
      }

      []
    }
    :words(list) if list.is_empty() => []
    :words(list) => {
      @has_block = true
      if @stage is :not_begun { @stage = :running(needs_end: false) }
      @run(block.read_block(list))
    }
  }
}

fn Checker.run(edit self, block: Block) -> List<Segment> {
  if @stopped_at is not none { return [] }
  if @stage is :ended(line) { fail Problem.after_the_end(line) }
  path = @machine.run(block)
  if problem_with(path) is some(problem) { @report(problem) }
  if block.ends_program { @stage = :ended(@line) }
  path
}

// A line's cuts share their modes, and an arc is alone on its line, so the first stands for all.
fn problem_with(path: [Segment]) -> Problem? {
  proved require has_uniform_cuts(path)
  claim (result is not none) == (is_rejected(path) or why_unsafe(path) is not none)
  claim if not is_rejected(path) { result == why_unsafe(path) }
  claim every segment in path {
    if segment.shape is :rejected(fault) { result == :rejected_arc(fault, segment.modes.units) }
  }

  cut = try path.first_where(segment => segment.motion is not :rapid)
  if cut.shape is :rejected(fault) { return :rejected_arc(fault, cut.modes.units) }
  feed = cut.modes.feed else return :no_feed
  if feed.per_minute <= 0 { return :no_feed }
  if feed.units != cut.modes.units { return :stale_feed }
  if cut.modes.is_spindle_stopped() { :spindle_stopped } else { none }
}

fn Checker.report(edit self, take problem: Problem) {
  @findings.push(Finding { line: @line, problem })
}

fn Checker.report_all(edit self, problems: [Problem]) {
  claim identical(self, Checker { ..old self, findings: @findings })
  claim @findings == old @findings + problems.map(problem => Finding { line: @line, problem })
  claim every problem in problems { @findings.has(Finding { line: @line, problem }) }

  @findings.append(problems.map(problem => Finding { line: @line, problem }))
}
