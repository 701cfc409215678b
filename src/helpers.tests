// Lets tests give their inputs as a machinist would write them.
import ./block { Block }
import ./length { Length, Units }
import ./space { PerAxis, Point }
import ./words

pub fn block_of(text: Str) -> Block {
  :words(line) = words.read_line(text) else panic("the test gave a percent sign")
  block.read_block(line)
}

pub fn mm(millimeters: F64) -> Length {
  (millimeters * 1e9).round().to_int() else panic("that's too long")
}

pub fn point(x: F64, y: F64, z: F64) -> Point { PerAxis { x: mm(x), y: mm(y), z: mm(z) } }
