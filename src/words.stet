// Splits a line of a program into its words, without asking what they mean.
import ./length { Number }
import ./problem { Problem }

// `letter` is a capital, and `text` is the word as it was written, for messages.
pub data Word { letter: u8, number: Number, text: Text }

// A blank line or a comment has no words. `%` marks the start or the end of the program.
pub type Line = words(List<Word>) | percent_sign

// Has the words that could be read too, so that a slip of the finger doesn't hide their problems.
pub data BadLine { problems: List<Problem>, words: List<Word> }

// `read_line` reports a carriage return once, however many there are.
const blanks = ascii_set(" \t\r")
const number_characters = ascii_set("0123456789.+-")

pub fn read_line(raw: [u8]) -> Line {
  // No word outside a comment is missed, however malformed the rest of its line is.
  claim if succeeds {
    has_all_before(if result is :words(words) { words } else { [] }, raw.trim(), raw.trim().size)
  }

  claim if fails BadLine { problems, words } {
    problems.size > 0 and has_all_before(words, raw.trim(), raw.trim().size)
  }

  text = raw.trim()
  is_marker = text.starts_with("%")
  var (words, problems, rest) = read_words(text, if is_marker { 1 } else { 0 })

  // Where lines end in a bare carriage return, a comment would swallow the lines after it.
  if text.has('\r') { problems.insert(0, :unexpected_character('\r')) }
  if is_marker and not words.is_empty() { problems.push(:unexpected_character('%')) }

  // Some machines end a block at a semicolon, and would run the second half of `G0 X1; G1 Z-5`.
  if not rest.is_empty() and (is_marker or not words.is_empty()) {
    more = words_after_semicolons(rest)
    if not more.is_empty() { problems.push(:words_after_semicolon) }
    words.append(more)
  }

  if not problems.is_empty() { fail BadLine { problems, words } }
  if is_marker { :percent_sign } else { :words(words) }
}

// Says that `words` has each word that begins before `end`, and isn't in a comment.
spec fn has_all_before(words: [Word], text: [u8], end: Int) -> Bool {
  every at in 0..min(end, text.size) {
    if not is_in_comment(text, at) and word_at(text, at) is some(word) { words.has(word) }
  }
}

spec fn word_at(text: [u8], at: Int) -> Word? {
  if not (0 <= at < text.size and text[at].is_letter()) { return none }
  start = text.skip(at + 1, blanks)
  read_word(text[at].upper_ascii(), text[start..text.skip(start, number_characters)]) catch _ {
    none
  }
}

spec fn is_in_comment(text: [u8], at: Int) -> Bool {
  is_in_parentheses(text, at) or any before in 0..at {
    text.get(before) == ';' and not is_in_parentheses(text, before)
  }
}

spec fn is_in_parentheses(text: [u8], at: Int) -> Bool {
  any open in 0..at {
    text.get(open) == '(' and every after in open..at { text.get(after) != ')' }
  }
}

// `text` begins with a semicolon. Returns the words of each part of it that reads as a block.
fn words_after_semicolons(text: [u8]) -> List<Word> {
  var found = List<Word>(), rest = text
  while not rest.is_empty() {
    (words, problems, unread) = read_words(rest[1..], 0)
    if problems.is_empty() { found.append(words) }
    rest = unread
  }

  found
}

// Reads as far as a semicolon or the end of the line, going on past whatever is malformed. Returns
// the words, the problems and what's unread.
fn read_words(text: [u8], from: Size) -> (List<Word>, List<Problem>, [u8]) {
  require from == 0 or (from == 1 and text.starts_with("%"))
  claim has_all_before(result.0, text, text.size)

  var words = List<Word>(), problems = List<Problem>(), at: Int = from

  // An unbroken run of stray characters and bare letters, such as `#1=5`, is a single problem.
  var problem_end = -1
  while text.get(at) is some(byte) and byte != ';' {
    invariant has_all_before(words, text, at)
    invariant at == text.size or not is_in_parentheses(text, at)

    begins_run = at != problem_end
    if blanks.has(byte) {
      at += 1
    } else if byte == '(' {
      (comment, after) = text[at + 1..].cut(')')
      at = text.size - (after?.size else 0)
      if after is none or comment.has('(') {
        problems.push(if after is none { :unclosed_comment } else { :nested_comment })
        problem_end = at
      }
    } else if byte.is_letter() {
      start = text.skip(at + 1, blanks)
      at = text.skip(start, number_characters)
      words.push(read_word(byte.upper_ascii(), text[start..at])) catch problem {
        if begins_run or start < at { problems.push(problem) }
        problem_end = at
      }
    } else {
      if begins_run {
        problems.push(
          if at == 0 and byte == '/' { :block_skip } else { :unexpected_character(byte) }
        )
      }

      at += 1
      problem_end = at
    }
  }

  (words, problems, text[at..])
}

fn read_word(letter: u8, digits: [u8]) -> Word {
  text = "{Char(letter)}{digits.utf8_lossy()}"
  number = length.parse_number(digits) catch reason {
    fail match reason {
      :malformed => Problem.bad_number(text)
      :too_large => Problem.number_too_large(text)
    }
  }

  Word { letter, number, text }
}
