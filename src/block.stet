// Works out what the words on one line ask for. The standard calls such a line a block.
//
// The tables here are the supported subset: a word that they don't list is reported.
import ./arc { Turn }
import ./length { Number, Units }
import ./problem { Problem }
import ./space { Axis, PerAxis, Plane }
import ./words { Word }

pub type Motion = rapid | linear | circular(Turn)
pub type Distance = absolute | incremental
pub type Spindle = forward | reverse | stopped

// The codes that go by machine zero. Each counts only on its own line.
pub table HomeCode | label: Str {
  return_home      | "G28"
  from_home        | "G53"
}

// `cuts_back` is set if the cutter comes back to R at the feed, as a tap or a reamer has to.
pub table Cycle | cuts_back: Bool {
  g73           | false
  g81           | false
  g82           | false
  g83           | false
  g84           | true
  g85           | true
}

// Where the cutter goes after a hole: to its height from before the cycle, or to R.
pub type Retract = to_start | to_r

// A field is none if the line doesn't mention it. Numbers are still in the program's units, since
// those may be set by an earlier line.
pub data Block {
  motion: Motion? = none,
  plane: Plane? = none,
  units: Units? = none,
  distance: Distance? = none,
  feed: Number? = none,
  spindle: Spindle? = none,
  speed: Number? = none,
  target: PerAxis<Number?> = PerAxis { x: none, y: none, z: none },
  center: PerAxis<Number?> = PerAxis { x: none, y: none, z: none },  // I, J and K
  r_word: Number? = none,  // an arc's radius, or a hole's R level
  home_code: HomeCode? = none,
  applies_length: Bool = false,     // G43
  cancels_length: Bool = false,     // G49
  length_register: Number? = none,  // H, where the machine keeps the tool's length
  changes_tool: Bool = false,
  cycle: Cycle? = none,
  is_pecking: Bool = false,  // G73 or G83
  peck: Number? = none,      // Q
  ends_cycle: Bool = false,
  retract: Retract? = none,
  is_dwell: Bool = false,
  dwell_time: Number? = none,
  ends_program: Bool = false,
  // The rest don't affect the path. They're kept so that rival words are noticed.
  sequence_number: Number? = none,
  program_number: Number? = none,
  tool: Number? = none,
  is_coolant_on: Bool? = none,
}

// Has every problem with the line's words, so that one unsupported code doesn't hide another.
pub data BadBlock { problems: List<Problem> }

type Code =
  | motion(Motion)
  | plane(Plane)
  | units(Units)
  | distance(Distance)
  | home(HomeCode)
  | cycle(Cycle)
  | end_cycle
  | retract(Retract)
  | spindle(Spindle)
  | coolant(is_on: Bool)
  | apply_length
  | cancel_length
  | tool_change
  | dwell
  | end_of_program
  | same_path  // It's understood, and has no effect on the programmed path.

// Codes are looked up in tenths, so G1 is 10 and G91.1 is 911.
table g_code(tenths: Int) -> Code? {
  0          => :motion(:rapid)
  10         => :motion(:linear)
  20         => :motion(:circular(:clockwise))
  30         => :motion(:circular(:counterclockwise))
  40         => :dwell
  170        => :plane(:xy)
  180        => :plane(:zx)
  190        => :plane(:yz)
  200 or 700 => :units(:inch)
  210 or 710 => :units(:mm)
  280        => :home(:return_home)
  530        => :home(:from_home)
  430        => :apply_length
  490        => :cancel_length
  730        => :cycle(:g73)
  800        => :end_cycle
  810        => :cycle(:g81)
  820        => :cycle(:g82)
  830        => :cycle(:g83)
  840        => :cycle(:g84)
  850        => :cycle(:g85)
  900        => :distance(:absolute)
  910        => :distance(:incremental)
  980        => :retract(:to_start)
  990        => :retract(:to_r)
  400        => :same_path  // no cutter compensation
  540        => :same_path  // the first work offset, in which all positions are given
  911        => :same_path  // arc centers are given from the arc's start
  940        => :same_path  // feed per minute
  else       => none
}

table m_code(tenths: Int) -> Code? {
  20 or 300 => :end_of_program
  30        => :spindle(:forward)
  40        => :spindle(:reverse)
  50        => :spindle(:stopped)
  60        => :tool_change
  70 or 80  => :coolant(true)  // Mist and flood can be on together.
  90        => :coolant(false)
  0 or 10   => :same_path  // pause
  290       => :same_path  // rigid tapping
  else      => none
}

// The declared subset. It's written apart from the tables above, so that a slip in either shows.
pub spec fn is_supported(word: Word) -> Bool {
  is_whole = word.number % 100_000_000 == 0
  code = word.number / 100_000_000
  match word.letter {
    'G' if is_whole => code is 0..=4 | 17..=21 | 28 | 40 | 43 | 49 | 53 | 54 | 70 | 71 | 73
      | 80..=85 | 90 | 91 | 94 | 98 | 99
    'G' => word.number == 9_110_000_000
    'M' => is_whole and code is 0..=9 | 29 | 30
    'X' | 'Y' | 'Z' | 'I' | 'J' | 'K' | 'R' | 'F' | 'H' | 'P' | 'Q' | 'N' | 'O' | 'S' | 'T' => true
    else => false
  }
}

// The problem that names a word as unsupported.
pub spec fn unsupported(word: Word) -> Problem {
  if word.letter is 'G' | 'M' { :unsupported_code(word.text) } else { :unsupported_word(word.text) }
}

spec fn names_unsupported(problems: [Problem], words: [Word]) -> Bool {
  every word in words { is_supported(word) or problems.has(unsupported(word)) }
}

// Says that the word is supported, and that the block does what it asks.
pub spec fn obeys(block: Block, word: Word) -> Bool {
  number = word.number
  code = number / 100_000_000
  is_supported(word) and match word.letter {
    'X' => block.target.x == number
    'Y' => block.target.y == number
    'Z' => block.target.z == number
    'I' => block.center.x == number
    'J' => block.center.y == number
    'K' => block.center.z == number
    'R' => block.r_word == number
    'F' => block.feed == number
    'H' => block.length_register == number
    'P' => block.dwell_time == number
    'Q' => block.peck == number
    'N' => block.sequence_number == number
    'O' => block.program_number == number
    'S' => block.speed == number
    'T' => block.tool == number
    'M' => match code {
      2 | 30 => block.ends_program
      3 => block.spindle == :forward
      4 => block.spindle == :reverse
      5 => block.spindle == :stopped
      6 => block.changes_tool
      7 | 8 => block.is_coolant_on == true
      9 => block.is_coolant_on == false
      else => true
    }
    'G' if number % 100_000_000 == 0 => match code {
      0 => block.motion == :rapid
      1 => block.motion == :linear
      2 => block.motion == :circular(:clockwise)
      3 => block.motion == :circular(:counterclockwise)
      4 => block.is_dwell
      17 => block.plane == :xy
      18 => block.plane == :zx
      19 => block.plane == :yz
      20 | 70 => block.units == :inch
      21 | 71 => block.units == :mm
      28 => block.home_code == :return_home
      53 => block.home_code == :from_home
      43 => block.applies_length
      49 => block.cancels_length
      73 => block.cycle == :g73 and block.is_pecking
      80 => block.ends_cycle
      81 => block.cycle == :g81
      82 => block.cycle == :g82
      83 => block.cycle == :g83 and block.is_pecking
      84 => block.cycle == :g84
      85 => block.cycle == :g85
      90 => block.distance == :absolute
      91 => block.distance == :incremental
      98 => block.retract == :to_start
      99 => block.retract == :to_r
      else => true
    }
    else => true
  }
}

// Says that the block does all that the words ask, and nothing else.
pub spec fn is_meaning(block: Block, words: [Word]) -> Bool {
  adds_nothing(block, words) and every word in words { obeys(block, word) }
}

spec fn adds_nothing(block: Block, words: [Word]) -> Bool {
  (block.motion is none or has_code_between(words, 'G', 0, 3))
    and (block.plane is none or has_code_between(words, 'G', 17, 19))
    and (block.units is none
      or has_code_between(words, 'G', 20, 21)
      or has_code_between(words, 'G', 70, 71))
    and (block.distance is none or has_code_between(words, 'G', 90, 91))
    and (block.home_code is none or has_home_code(words))
    and (not block.applies_length or has_code(words, 'G', 43))
    and (not block.cancels_length or has_code(words, 'G', 49))
    and (not block.changes_tool or has_code(words, 'M', 6))
    and (block.cycle is none or has_cycle_code(words))
    and (not block.is_pecking or has_code(words, 'G', 73) or has_code(words, 'G', 83))
    and (not block.ends_cycle or has_code(words, 'G', 80))
    and (block.retract is none or has_code_between(words, 'G', 98, 99))
    and (not block.is_dwell or has_code(words, 'G', 4))
    and (not block.ends_program or has_end(words))
    and (block.target.x is none or has_letter(words, 'X'))
    and (block.target.y is none or has_letter(words, 'Y'))
    and (block.target.z is none or has_letter(words, 'Z'))
    and (block.center.x is none or has_letter(words, 'I'))
    and (block.center.y is none or has_letter(words, 'J'))
    and (block.center.z is none or has_letter(words, 'K'))
    and (block.r_word is none or has_letter(words, 'R'))
    and (block.feed is none or has_letter(words, 'F'))
    and (block.length_register is none or has_letter(words, 'H'))
    and (block.dwell_time is none or has_letter(words, 'P'))
    and (block.peck is none or has_letter(words, 'Q'))
    and (block.sequence_number is none or has_letter(words, 'N'))
    and (block.program_number is none or has_letter(words, 'O'))
    and (block.speed is none or has_letter(words, 'S'))
    and (block.tool is none or has_letter(words, 'T'))
    and (block.spindle is none or has_code_between(words, 'M', 3, 5))
    and (block.is_coolant_on is none or has_code_between(words, 'M', 7, 9))
}

pub spec fn has_letter(words: [Word], letter: u8) -> Bool {
  any word in words { word.letter == letter }
}

pub spec fn has_end(words: [Word]) -> Bool { has_code(words, 'M', 2) or has_code(words, 'M', 30) }

// Says that the words would drill a hole, if a cycle lasts.
pub spec fn names_hole(words: [Word]) -> Bool {
  has_cycle_code(words) or any word in words { word.letter is 'X'..='Z' | 'R' }
}

pub spec fn has_home_code(words: [Word]) -> Bool {
  has_code(words, 'G', 28) or has_code(words, 'G', 53)
}

spec fn has_cycle_code(words: [Word]) -> Bool {
  has_code(words, 'G', 73) or has_code_between(words, 'G', 81, 85)
}

pub spec fn has_code(words: [Word], letter: u8, code: Int) -> Bool {
  has_code_between(words, letter, code, code)
}

spec fn has_code_between(words: [Word], letter: u8, first: Int, last: Int) -> Bool {
  any word in words {
    word.letter == letter and first * 100_000_000 <= word.number <= last * 100_000_000
  }
}

// Says that the block has an X, Y, Z, I, J, K or R.
pub spec fn asks_for_move(block: Block) -> Bool {
  block.r_word is not none or any axis: Axis {
    block.target.on(axis) is not none or block.center.on(axis) is not none
  }
}

// Says that a machine couldn't obey both words, whether or not they affect the path.
spec fn are_rivals(a: Word, b: Word) -> Bool {
  (first, second) = (a.number / 100_000_000, b.number / 100_000_000)
  a.letter == b.letter and a.number != b.number and match a.letter {
    'G' => a.number % 100_000_000 == 0 and b.number % 100_000_000 == 0 and match first {
      0..=3 => second is 0..=3
      17..=19 => second is 17..=19
      20 | 70 => second is 21 | 71
      28 => second == 53
      43 => second == 49
      73 | 81..=85 => second is 0..=3 | 73 | 80..=85
      90 => second == 91
      98 => second == 99
      else => false
    }
    'M' => (first is 3..=5 and second is 3..=5) or (first is 7 | 8 and second == 9)
    else => true
  }
}

// The sign of an H or a Q is judged along with its code.
spec fn has_no_stray_minus(words: [Word]) -> Bool {
  every word in words {
    word.number >= 0 or word.letter is 'X'..='Z' | 'I'..='K' | 'R' | 'H' | 'Q'
  }
}

// Says that each word has those that it needs beside it, and none that it can't take.
spec fn has_good_form(block: Block) -> Bool {
  has_no_rival_codes(block)
    and has_good_dwell(block)
    and has_good_home_form(block)
    and has_good_h(block)
    and has_good_peck(block)
}

// A Block has room for both sides of these clashes, so that neither's other words are blamed.
spec fn has_no_rival_codes(block: Block) -> Bool {
  not (block.applies_length and block.cancels_length)
    and if block.cycle is not none { block.motion is none and not block.ends_cycle }
}

spec fn has_good_h(block: Block) -> Bool {
  register = block.length_register else return not block.applies_length
  block.applies_length and register > 0 and register % 100_000_000 == 0
}

spec fn has_good_peck(block: Block) -> Bool {
  peck = block.peck else return not block.is_pecking
  block.is_pecking and peck > 0
}

spec fn has_good_home_form(block: Block) -> Bool {
  if block.home_code is not none {
    asks_for_move(block)
      and block.r_word is none
      and every axis: Axis { block.center.on(axis) is none }
  }
}

spec fn has_good_dwell(block: Block) -> Bool {
  if not block.is_dwell { return block.dwell_time is none or block.cycle is not none }
  block.dwell_time is not none
    and block.feed is none
    and block.cycle is none
    and not asks_for_move(block)
}

pub fn read_block(words: [Word]) -> Block {
  // No word is ever skipped, and nothing is added.
  claim if succeeds {
    is_meaning(result, words) and has_no_stray_minus(words) and has_good_form(result)
  }

  // The checker never picks between two rival words, in either order.
  claim if succeeds {
    every a in words {
      every b in words { not are_rivals(a, b) }
    }
  }

  // Supported words that don't contradict each other are accepted.
  claim every meant: Block {
    if is_meaning(meant, words) and has_no_stray_minus(words) and has_good_form(meant) { succeeds }
  }

  claim if fails BadBlock { problems } { problems.size > 0 }

  // Every unsupported word is named, whatever else is wrong.
  claim if fails BadBlock { problems } { names_unsupported(problems, words) }

  var block = Block {}, problems = List<Problem>()
  for at, word in words {
    invariant if problems.is_empty() {
      is_meaning(block, words[..at])
        and has_no_stray_minus(words[..at])
        and has_no_rival_codes(block)
    }

    invariant every meant: Block {
      if is_meaning(meant, words) and has_no_stray_minus(words) and has_no_rival_codes(meant) {
        problems.is_empty()
      }
    }

    invariant names_unsupported(problems, words[..at])

    block.add(word) catch problem { problems.push(problem) }
  }

  if block.dwell_problem() is some(problem) { problems.push(problem) }
  if block.home_form_problem() is some(problem) { problems.push(problem) }
  if block.h_problem() is some(problem) { problems.push(problem) }
  if block.peck_problem() is some(problem) { problems.push(problem) }
  if not problems.is_empty() { fail BadBlock { problems } }
  block
}

// Returns what's wrong with each word, whatever else is on its line.
pub fn problems_with_each(words: [Word]) -> List<Problem> {
  claim names_unsupported(result, words)

  var problems = List<Problem>()
  for at, word in words {
    invariant names_unsupported(problems, words[..at])

    var alone = Block {}
    alone.add(word) catch problem { problems.push(problem) }
  }

  problems
}

// A center alone asks for a move too, which is a full circle, and a cycle code alone drills.
pub fn Block.has_move(self) -> Bool { has_any(@target) or @has_center_or_r() or @cycle is not none }

pub fn Block.has_center_or_r(self) -> Bool { @has_center() or @r_word is not none }

pub fn Block.has_center(self) -> Bool { has_any(@center) }

fn has_any(numbers: PerAxis<Number?>) -> Bool {
  numbers.x is not none or numbers.y is not none or numbers.z is not none
}

// Machines read a dwell's X or F as its time, and a P with no G4 or cycle code as extra turns
// or a subprogram.
fn Block.dwell_problem(self) -> Problem? {
  if not @is_dwell {
    return if @dwell_time is none or @cycle is not none { none } else { :time_without_dwell }
  }

  if @dwell_time is none or @has_move() or @feed is not none { :unsupported_dwell } else { none }
}

// Machines disagree on which axes a bare G28 moves.
fn Block.home_form_problem(self) -> Problem? {
  code = try @home_code
  if has_any(@target) and not @has_center_or_r() { none } else { :unsupported_home_form(code) }
}

fn Block.h_problem(self) -> Problem? {
  if not @applies_length {
    return if @length_register is none { none } else { :h_without_g43 }
  }

  is_good = @length_register is some(register) and register > 0 and register % length.one == 0
  if is_good { none } else { :g43_without_h }
}

fn Block.peck_problem(self) -> Problem? {
  if not @is_pecking {
    return if @peck is none { none } else { :peck_without_cycle }
  }

  if @peck is some(peck) and peck > 0 { none } else { :cycle_without_peck }
}

fn Block.add(edit self, word: Word) {
  match word.letter {
    'G' | 'M' => @add_code(word)
    'X' => set_once(edit @target.x, word.number, word)
    'Y' => set_once(edit @target.y, word.number, word)
    'Z' => set_once(edit @target.z, word.number, word)
    'I' => set_once(edit @center.x, word.number, word)
    'J' => set_once(edit @center.y, word.number, word)
    'K' => set_once(edit @center.z, word.number, word)
    'R' => set_once(edit @r_word, word.number, word)
    'H' => set_once(edit @length_register, word.number, word)
    'Q' => set_once(edit @peck, word.number, word)
    'P' => {
      // Even a negative time is kept, so that its G4 isn't also said to lack a P.
      set_once(edit @dwell_time, word.number, word)
      refuse_negative(word)
    }
    'F' => set_unsigned(edit @feed, word)
    'N' => set_unsigned(edit @sequence_number, word)
    'O' => set_unsigned(edit @program_number, word)
    'S' => set_unsigned(edit @speed, word)
    'T' => set_unsigned(edit @tool, word)
    else => fail Problem.unsupported_word(word.text)
  }
}

fn Block.add_code(edit self, word: Word) {
  code = look_up_code(word) else fail Problem.unsupported_code(word.text)
  match code {
    :motion(motion) => set_once(edit @motion, motion, word)
    :plane(plane) => set_once(edit @plane, plane, word)
    :units(units) => set_once(edit @units, units, word)
    :distance(distance) => set_once(edit @distance, distance, word)
    :home(home_code) => set_once(edit @home_code, home_code, word)
    :spindle(spindle) => set_once(edit @spindle, spindle, word)
    :coolant(is_on) => set_once(edit @is_coolant_on, is_on, word)
    :cycle(cycle) => {
      // This is set first, so that a Q isn't blamed for a clash of two cycle codes.
      if cycle is :g73 | :g83 { @is_pecking = true }
      set_once(edit @cycle, cycle, word)
    }
    :end_cycle => @ends_cycle = true
    :retract(retract) => set_once(edit @retract, retract, word)
    :apply_length => @applies_length = true
    :cancel_length => @cancels_length = true
    :tool_change => @changes_tool = true
    :dwell => @is_dwell = true
    :end_of_program => @ends_program = true
    :same_path => {}
  }

  // The code is kept even so, or its H, P or Q would also be said to lack it.
  if @has_rival_of(code) { fail Problem.contradiction(word.text) }
}

// Finds the rivals that are kept in another field.
fn Block.has_rival_of(self, code: Code) -> Bool {
  match code {
    :apply_length => @cancels_length
    :cancel_length => @applies_length
    :cycle(_) => @motion is not none or @ends_cycle
    :motion(_) | :end_cycle => @cycle is not none
    else => false
  }
}

fn look_up_code(word: Word) -> Code? {
  tenth = length.one / 10
  if word.number % tenth != 0 { return none }
  if word.letter == 'G' { g_code(word.number / tenth) } else { m_code(word.number / tenth) }
}

// Machines disagree on which of two rival words wins, so neither does.
fn set_once<T: Equal + Copy>(edit slot: T?, take value: T, word: Word) {
  if slot is some(earlier) and earlier != value { fail Problem.contradiction(word.text) }
  slot = value
}

fn set_unsigned(edit slot: Number?, word: Word) {
  refuse_negative(word)
  set_once(edit slot, word.number, word)
}

fn refuse_negative(word: Word) {
  if word.number < 0 { fail Problem.negative(word.text) }
}
