// What a line's words mean, in the terms that claims use. None of this runs.
part of block

// The declared subset. It's written apart from block_codes.stet, so that a slip in either shows.
pub spec fn is_supported(word: Word) -> Bool {
  is_whole = word.number % 100_000_000 == 0
  code = word.number / 100_000_000
  match word.letter {
    'G' if is_whole => code is 0..=4 | 17..=21 | 28 | 40 | 43 | 49 | 53 | 54 | 70 | 71 | 73
      | 80..=85 | 90 | 91 | 94 | 98 | 99
    'G' => word.number == 9_110_000_000
    'M' => is_whole and code is 0..=9 | 29 | 30
    'X' | 'Y' | 'Z' | 'I' | 'J' | 'K' | 'R' | 'F' | 'H' | 'P' | 'Q' | 'N' | 'O' | 'S' | 'T' => true
    else => false
  }
}

// The problem that names a word as unsupported.
pub spec fn unsupported(word: Word) -> Problem {
  if word.letter is 'G' | 'M' { :unsupported_code(word.text) } else { :unsupported_word(word.text) }
}

spec fn names_unsupported(problems: [Problem], words: [Word]) -> Bool {
  every word in words { is_supported(word) or problems.has(unsupported(word)) }
}

// Says that the word is supported, and that the block does what it asks.
pub spec fn obeys(block: Block, word: Word) -> Bool {
  number = word.number
  code = number / 100_000_000
  is_supported(word) and match word.letter {
    'X' => block.target.x == number
    'Y' => block.target.y == number
    'Z' => block.target.z == number
    'I' => block.center.x == number
    'J' => block.center.y == number
    'K' => block.center.z == number
    'R' => block.r_word == number
    'F' => block.feed == number
    'H' => block.length_register == number
    'P' => block.dwell_time == number
    'Q' => block.peck == number
    'N' => block.sequence_number == number
    'O' => block.program_number == number
    'S' => block.speed == number
    'T' => block.tool == number
    'M' => match code {
      2 | 30 => block.ends_program
      3 => block.spindle == :forward
      4 => block.spindle == :reverse
      5 => block.spindle == :stopped
      6 => block.changes_tool
      7 | 8 => block.is_coolant_on == true
      9 => block.is_coolant_on == false
      else => true
    }
    'G' if number % 100_000_000 == 0 => match code {
      0 => block.motion == :rapid
      1 => block.motion == :linear
      2 => block.motion == :circular(:clockwise)
      3 => block.motion == :circular(:counterclockwise)
      4 => block.is_dwell
      17 => block.plane == :xy
      18 => block.plane == :zx
      19 => block.plane == :yz
      20 | 70 => block.units == :inch
      21 | 71 => block.units == :mm
      28 => block.home_code == :return_home
      53 => block.home_code == :from_home
      43 => block.applies_length
      49 => block.cancels_length
      73 => block.cycle == :g73 and block.is_pecking
      80 => block.ends_cycle
      81 => block.cycle == :g81
      82 => block.cycle == :g82
      83 => block.cycle == :g83 and block.is_pecking
      84 => block.cycle == :g84
      85 => block.cycle == :g85
      90 => block.distance == :absolute
      91 => block.distance == :incremental
      98 => block.retract == :to_start
      99 => block.retract == :to_r
      else => true
    }
    else => true
  }
}

// Says that the block does all that the words ask, and nothing else.
pub spec fn is_meaning(block: Block, words: [Word]) -> Bool {
  adds_nothing(block, words) and every word in words { obeys(block, word) }
}

spec fn adds_nothing(block: Block, words: [Word]) -> Bool {
  (block.motion is none or has_code_between(words, 'G', 0, 3))
    and (block.plane is none or has_code_between(words, 'G', 17, 19))
    and (block.units is none
      or has_code_between(words, 'G', 20, 21)
      or has_code_between(words, 'G', 70, 71))
    and (block.distance is none or has_code_between(words, 'G', 90, 91))
    and (block.home_code is none or has_home_code(words))
    and (not block.applies_length or has_code(words, 'G', 43))
    and (not block.cancels_length or has_code(words, 'G', 49))
    and (not block.changes_tool or has_code(words, 'M', 6))
    and (block.cycle is none or has_cycle_code(words))
    and (not block.is_pecking or has_code(words, 'G', 73) or has_code(words, 'G', 83))
    and (not block.ends_cycle or has_code(words, 'G', 80))
    and (block.retract is none or has_code_between(words, 'G', 98, 99))
    and (not block.is_dwell or has_code(words, 'G', 4))
    and (not block.ends_program or has_end(words))
    and (block.target.x is none or has_letter(words, 'X'))
    and (block.target.y is none or has_letter(words, 'Y'))
    and (block.target.z is none or has_letter(words, 'Z'))
    and (block.center.x is none or has_letter(words, 'I'))
    and (block.center.y is none or has_letter(words, 'J'))
    and (block.center.z is none or has_letter(words, 'K'))
    and (block.r_word is none or has_letter(words, 'R'))
    and (block.feed is none or has_letter(words, 'F'))
    and (block.length_register is none or has_letter(words, 'H'))
    and (block.dwell_time is none or has_letter(words, 'P'))
    and (block.peck is none or has_letter(words, 'Q'))
    and (block.sequence_number is none or has_letter(words, 'N'))
    and (block.program_number is none or has_letter(words, 'O'))
    and (block.speed is none or has_letter(words, 'S'))
    and (block.tool is none or has_letter(words, 'T'))
    and (block.spindle is none or has_code_between(words, 'M', 3, 5))
    and (block.is_coolant_on is none or has_code_between(words, 'M', 7, 9))
}

pub spec fn has_letter(words: [Word], letter: u8) -> Bool {
  any word in words { word.letter == letter }
}

pub spec fn has_end(words: [Word]) -> Bool { has_code(words, 'M', 2) or has_code(words, 'M', 30) }

// Says that the words would drill a hole, if a cycle lasts.
pub spec fn names_hole(words: [Word]) -> Bool {
  has_cycle_code(words) or any word in words { word.letter is 'X'..='Z' | 'R' }
}

pub spec fn has_home_code(words: [Word]) -> Bool {
  has_code(words, 'G', 28) or has_code(words, 'G', 53)
}

spec fn has_cycle_code(words: [Word]) -> Bool {
  has_code(words, 'G', 73) or has_code_between(words, 'G', 81, 85)
}

pub spec fn has_code(words: [Word], letter: u8, code: Int) -> Bool {
  has_code_between(words, letter, code, code)
}

spec fn has_code_between(words: [Word], letter: u8, first: Int, last: Int) -> Bool {
  any word in words {
    word.letter == letter and first * 100_000_000 <= word.number <= last * 100_000_000
  }
}

// Says that the block has an X, Y, Z, I, J, K or R.
pub spec fn asks_for_move(block: Block) -> Bool {
  block.r_word is not none or any axis: Axis {
    block.target.on(axis) is not none or block.center.on(axis) is not none
  }
}

// Says that a machine couldn't obey both words, whether or not they affect the path.
spec fn are_rivals(a: Word, b: Word) -> Bool {
  (first, second) = (a.number / 100_000_000, b.number / 100_000_000)
  a.letter == b.letter and a.number != b.number and match a.letter {
    'G' => a.number % 100_000_000 == 0 and b.number % 100_000_000 == 0 and match first {
      0..=3 => second is 0..=3
      17..=19 => second is 17..=19
      20 | 70 => second is 21 | 71
      28 => second == 53
      43 => second == 49
      73 | 81..=85 => second is 0..=3 | 73 | 80..=85
      90 => second == 91
      98 => second == 99
      else => false
    }
    'M' => (first is 3..=5 and second is 3..=5) or (first is 7 | 8 and second == 9)
    else => true
  }
}

// The sign of an H or a Q is judged along with its code.
spec fn has_no_stray_minus(words: [Word]) -> Bool {
  every word in words {
    word.number >= 0 or word.letter is 'X'..='Z' | 'I'..='K' | 'R' | 'H' | 'Q'
  }
}

// Says that each word has those that it needs beside it, and none that it can't take.
spec fn has_good_form(block: Block) -> Bool {
  has_no_rival_codes(block)
    and has_good_dwell(block)
    and has_good_home_form(block)
    and has_good_h(block)
    and has_good_peck(block)
}

// A Block has room for both sides of these clashes, so that neither's other words are blamed.
spec fn has_no_rival_codes(block: Block) -> Bool {
  not (block.applies_length and block.cancels_length)
    and if block.cycle is not none { block.motion is none and not block.ends_cycle }
}

spec fn has_good_h(block: Block) -> Bool {
  register = block.length_register else return not block.applies_length
  block.applies_length and register > 0 and register % 100_000_000 == 0
}

spec fn has_good_peck(block: Block) -> Bool {
  peck = block.peck else return not block.is_pecking
  block.is_pecking and peck > 0
}

spec fn has_good_home_form(block: Block) -> Bool {
  if block.home_code is not none {
    asks_for_move(block)
      and block.r_word is none
      and every axis: Axis { block.center.on(axis) is none }
  }
}

spec fn has_good_dwell(block: Block) -> Bool {
  if not block.is_dwell { return block.dwell_time is none or block.cycle is not none }
  block.dwell_time is not none
    and block.feed is none
    and block.cycle is none
    and not asks_for_move(block)
}
