// Reads a file as if a DOS end mark weren't there, if that's its very last byte.
import io

const mark: u8 = 0x1a

pub fn read_line(edit input: io.Reader) -> List<u8>? {
  // No byte is lost but a mark at the end of a line, and no line but one that's only a mark.
  claim if succeeds {
    last io.Reader.read_line returned line
      and (result == line
        or (result is some(kept) and line is some(whole) and whole == kept + [mark]))
  }

  claim before io.Reader.read_line(_, _) {
    every io.Reader.read_line returned skipped { skipped is some(line) and line == [mark] }
  }

  start = input.position()
  var line = try input.read_line()
  if line.last() != mark or has_line_break(input.position() - start - line.size) { return line }

  // Only the file's last line can lack a break, so if nothing is left of it, the end comes next.
  line.truncate(line.size - 1)
  if line.is_empty() { input.read_line() } else { line }
}

// The reader drops one or two bytes for a line break, and three for a byte-order mark.
fn has_line_break(dropped_bytes: Int) -> Bool { dropped_bytes != 0 and dropped_bytes != 3 }
