// The options that the model runs the command with.
import ./codes { Unit }
import ./steps { Coordinate }
import ./walk { Point, origin, place }

pub table ToleranceOption | text: Str      | millimeters: F64 {
  usual                   | ""             | 0.01
  tight                   | " -t 0.005"    | 0.005
  in_inches               | " -t 0.0005in" | 0.0127
}

pub data Options {
  tolerance: ToleranceOption = :usual,
  shown: Unit,
  moves_only: Bool,
  home: [Coordinate; 3]? = none,
}

pub fn Options.arguments(self) -> Text {
  var text = "- -u {@shown.name}{@tolerance.text}"
  if @moves_only { text += " --moves-only" }
  if @home is some([x, y, z]) { text += " --home {x},{y}mm,{Unit.inch.number(F64(z))}in" }
  text
}

// That's home, if there is one.
pub fn Options.start(self) -> Point {
  some([x, y, z]) = @home else return origin
  [place(F64(x), :mm), place(F64(y), :mm), place(F64(z), :inch)]
}
