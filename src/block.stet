// Works out what the words on one line ask for. The standard calls such a line a block.
//
// A word is reported unless `Block.add` knows its letter, and block_codes.stet its G or M code.
part block_codes, block_form, block_spec

import ./arc { Turn }
import ./length { Number, Units }
import ./problem { Problem }
import ./space { Axis, PerAxis, Plane }
import ./words { Word }

pub type Motion = rapid | linear | circular(Turn)
pub type Distance = absolute | incremental
pub type Spindle = forward | reverse | stopped

// The codes that go by machine zero. Each counts only on its own line.
pub table HomeCode | label: Str {
  return_home      | "G28"
  from_home        | "G53"
}

// `cuts_back` is set if the cutter comes back to R at the feed, as a tap or a reamer has to.
pub table Cycle | cuts_back: Bool {
  g73           | false
  g81           | false
  g82           | false
  g83           | false
  g84           | true
  g85           | true
}

// Where the cutter goes after a hole: to its height from before the cycle, or to R.
pub type Retract = to_start | to_r

// A field is none if the line doesn't mention it. Numbers are still in the program's units, since
// those may be set by an earlier line.
pub data Block {
  motion: Motion? = none,
  plane: Plane? = none,
  units: Units? = none,
  distance: Distance? = none,
  feed: Number? = none,
  spindle: Spindle? = none,
  speed: Number? = none,
  target: PerAxis<Number?> = PerAxis { x: none, y: none, z: none },
  center: PerAxis<Number?> = PerAxis { x: none, y: none, z: none },  // I, J and K
  r_word: Number? = none,  // an arc's radius, or a hole's R level
  home_code: HomeCode? = none,
  applies_length: Bool = false,     // G43
  cancels_length: Bool = false,     // G49
  length_register: Number? = none,  // H, where the machine keeps the tool's length
  changes_tool: Bool = false,
  cycle: Cycle? = none,
  is_pecking: Bool = false,  // G73 or G83
  peck: Number? = none,      // Q
  ends_cycle: Bool = false,
  retract: Retract? = none,
  is_dwell: Bool = false,
  dwell_time: Number? = none,
  ends_program: Bool = false,
  // The rest don't affect the path. They're kept so that rival words are noticed.
  sequence_number: Number? = none,
  program_number: Number? = none,
  tool: Number? = none,
  is_coolant_on: Bool? = none,
}

// Has every problem with the line's words, so that one unsupported code doesn't hide another.
pub data BadBlock { problems: List<Problem> }

pub fn read_block(words: [Word]) -> Block {
  // No word is ever skipped, and nothing is added.
  claim if succeeds {
    is_meaning(result, words) and has_no_stray_minus(words) and has_good_form(result)
  }

  // The checker never picks between two rival words, in either order.
  claim if succeeds {
    every a in words {
      every b in words { not are_rivals(a, b) }
    }
  }

  // Supported words that don't contradict each other are accepted.
  claim every meant: Block {
    if is_meaning(meant, words) and has_no_stray_minus(words) and has_good_form(meant) { succeeds }
  }

  claim if fails BadBlock { problems } { problems.size > 0 }

  // Every unsupported word is named, whatever else is wrong.
  claim if fails BadBlock { problems } { names_unsupported(problems, words) }

  var block = Block {}, problems = List<Problem>()
  for at, word in words {
    invariant if problems.is_empty() {
      is_meaning(block, words[..at])
        and has_no_stray_minus(words[..at])
        and has_no_rival_codes(block)
    }

    invariant every meant: Block {
      if is_meaning(meant, words) and has_no_stray_minus(words) and has_no_rival_codes(meant) {
        problems.is_empty()
      }
    }

    invariant names_unsupported(problems, words[..at])

    block.add(word) catch problem { problems.push(problem) }
  }

  if block.dwell_problem() is some(problem) { problems.push(problem) }
  if block.home_form_problem() is some(problem) { problems.push(problem) }
  if block.h_problem() is some(problem) { problems.push(problem) }
  if block.peck_problem() is some(problem) { problems.push(problem) }
  if not problems.is_empty() { fail BadBlock { problems } }
  block
}

// Returns what's wrong with each word, whatever else is on its line.
pub fn problems_with_each(words: [Word]) -> List<Problem> {
  claim names_unsupported(result, words)

  var problems = List<Problem>()
  for at, word in words {
    invariant names_unsupported(problems, words[..at])

    var alone = Block {}
    alone.add(word) catch problem { problems.push(problem) }
  }

  problems
}

// A center alone asks for a move too, which is a full circle, and a cycle code alone drills.
pub fn Block.has_move(self) -> Bool { has_any(@target) or @has_center_or_r() or @cycle is not none }

pub fn Block.has_center_or_r(self) -> Bool { @has_center() or @r_word is not none }

pub fn Block.has_center(self) -> Bool { has_any(@center) }

fn has_any(numbers: PerAxis<Number?>) -> Bool {
  numbers.x is not none or numbers.y is not none or numbers.z is not none
}

fn Block.add(edit self, word: Word) {
  match word.letter {
    'G' | 'M' => @add_code(word)
    'X' => set_once(edit @target.x, word.number, word)
    'Y' => set_once(edit @target.y, word.number, word)
    'Z' => set_once(edit @target.z, word.number, word)
    'I' => set_once(edit @center.x, word.number, word)
    'J' => set_once(edit @center.y, word.number, word)
    'K' => set_once(edit @center.z, word.number, word)
    'R' => set_once(edit @r_word, word.number, word)
    'H' => set_once(edit @length_register, word.number, word)
    'Q' => set_once(edit @peck, word.number, word)
    'P' => {
      // Even a negative time is kept, so that its G4 isn't also said to lack a P.
      set_once(edit @dwell_time, word.number, word)
      refuse_negative(word)
    }
    'F' => set_unsigned(edit @feed, word)
    'N' => set_unsigned(edit @sequence_number, word)
    'O' => set_unsigned(edit @program_number, word)
    'S' => set_unsigned(edit @speed, word)
    'T' => set_unsigned(edit @tool, word)
    else => fail Problem.unsupported_word(word.text)
  }
}

fn Block.add_code(edit self, word: Word) {
  code = look_up_code(word) else fail Problem.unsupported_code(word.text)
  match code {
    :motion(motion) => set_once(edit @motion, motion, word)
    :plane(plane) => set_once(edit @plane, plane, word)
    :units(units) => set_once(edit @units, units, word)
    :distance(distance) => set_once(edit @distance, distance, word)
    :home(home_code) => set_once(edit @home_code, home_code, word)
    :spindle(spindle) => set_once(edit @spindle, spindle, word)
    :coolant(is_on) => set_once(edit @is_coolant_on, is_on, word)
    :cycle(cycle) => {
      // This is set first, so that a Q isn't blamed for a clash of two cycle codes.
      if cycle is :g73 | :g83 { @is_pecking = true }
      set_once(edit @cycle, cycle, word)
    }
    :end_cycle => @ends_cycle = true
    :retract(retract) => set_once(edit @retract, retract, word)
    :apply_length => @applies_length = true
    :cancel_length => @cancels_length = true
    :tool_change => @changes_tool = true
    :dwell => @is_dwell = true
    :end_of_program => @ends_program = true
    :same_path => {}
  }

  // The code is kept even so, or its H, P or Q would also be said to lack it.
  if @has_rival_of(code) { fail Problem.contradiction(word.text) }
}

// Finds the rivals that are kept in another field.
fn Block.has_rival_of(self, code: Code) -> Bool {
  match code {
    :apply_length => @cancels_length
    :cancel_length => @applies_length
    :cycle(_) => @motion is not none or @ends_cycle
    :motion(_) | :end_cycle => @cycle is not none
    else => false
  }
}

// Machines disagree on which of two rival words wins, so neither does.
fn set_once<T: Equal + Copy>(edit slot: T?, take value: T, word: Word) {
  if slot is some(earlier) and earlier != value { fail Problem.contradiction(word.text) }
  slot = value
}

fn set_unsigned(edit slot: Number?, word: Word) {
  refuse_negative(word)
  set_once(edit slot, word.number, word)
}

fn refuse_negative(word: Word) {
  if word.number < 0 { fail Problem.negative(word.text) }
}
