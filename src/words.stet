// Splits a line of a program into its words, without asking what they mean.
import ./length { Number }
import ./problem { Problem }

// `letter` is a capital, and `text` is the word as it was written, for messages.
pub data Word { letter: u8, number: Number, text: Text }

// A blank line or a comment has no words. `%` marks the start or the end of the program.
pub type Line = words(List<Word>) | percent_sign

const blanks = ascii_set(" \t")
const number_characters = ascii_set("0123456789.+-")

pub fn read_line(raw: [u8]) -> Line {
  text = raw.trim()

  // Where lines end in a bare carriage return, a comment would swallow the lines after it.
  if text.has('\r') { fail Problem.unexpected_character('\r') }
  if text.starts_with("/") { fail Problem.block_skip }

  is_marker = text.starts_with("%")
  (words, rest) = read_words(if is_marker { text[1..] } else { text })
  if not is_marker and words.is_empty() { return :words(words) }

  // Some machines end a block at a semicolon, and would run the second half of `G0 X1; G1 Z-5`.
  if rest.split(';').any(part => reads_as_words(part)) { fail Problem.words_after_semicolon }
  if not is_marker { return :words(words) }
  if not words.is_empty() { fail Problem.unexpected_character('%') }
  :percent_sign
}

fn reads_as_words(text: [u8]) -> Bool {
  (words, _) = read_words(text) catch _ { return false }
  not words.is_empty()
}

// Reads as far as a semicolon or the end of the line, and returns the words and what's unread.
fn read_words(text: [u8]) -> (List<Word>, [u8]) {
  var words = List<Word>(), rest = text
  while rest.first() is some(byte) and byte != ';' {
    if blanks.has(byte) {
      rest = rest[1..]
    } else if byte == '(' {
      (comment, some(after)) = rest[1..].cut(')') else fail Problem.unclosed_comment
      if comment.has('(') { fail Problem.nested_comment }
      rest = after
    } else if byte.is_letter() {
      start = rest.skip(1, blanks)
      end = rest.skip(start, number_characters)
      words.push(read_word(byte.upper_ascii(), rest[start..end]))
      rest = rest[end..]
    } else {
      fail Problem.unexpected_character(byte)
    }
  }

  (words, rest)
}

fn read_word(letter: u8, digits: [u8]) -> Word {
  text = "{Char(letter)}{digits.utf8_lossy()}"
  number = length.parse_number(digits) catch reason {
    fail match reason {
      :malformed => Problem.bad_number(text)
      :too_large => Problem.number_too_large(text)
    }
  }

  Word { letter, number, text }
}
