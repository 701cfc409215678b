// The codes that the model writes, and what it takes each to mean.

// `last_place` is that of the lengths that are printed, and `eighth_place` is in picometers.
pub table Unit | label: Str | millimeters: F64 | last_place: F64 | eighth_place: Int {
  mm           | "mm"       | 1                | 0.0001          | 10
  inch         | "in"       | 25.4             | 0.00001         | 254
}

// A length as a program gives it.
pub fn Unit.number(self, millimeters: F64) -> Text { (millimeters / @millimeters).to_fixed(8) }

pub fn Unit.near(self, millimeters: F64) -> Text { @range(millimeters, millimeters) }

// Stands for a printed length in this range. The program's numbers and the report's are rounded,
// and a degree's chord is 13 parts in a million shorter than its arc.
pub fn Unit.range(self, low: F64, high: F64) -> Text {
  error = (0.00015 + 0.000013 * min(low.abs(), high.abs())) / @millimeters + @last_place / 2
  "{low / @millimeters - error}~{high / @millimeters + error}"
}

pub table UnitCode | unit: Unit {
  g21              | :mm
  g20              | :inch
  g71              | :mm
  g70              | :inch
}

pub table MotionCode | label: Str | direction: F64 {
  g0                 | "rapid"    | 0
  g1                 | "line"     | 0
  g2                 | "arc cw"   | -1
  g3                 | "arc ccw"  | 1
}

// Seen from the positive end of `depth`, `right` points right and `up` points up.
pub table PlaneCode | label: Str | right: Int | up: Int | depth: Int {
  g17               | "XY"       | 0          | 1       | 2
  g18               | "ZX"       | 2          | 0       | 1
  g19               | "YZ"       | 1          | 2       | 0
}

pub table DistanceCode | label: Str {
  g90                  | "abs"
  g91                  | "inc"
}

pub table HomeCode | label: Str {
  g28              | "G28"
  g53              | "G53"
}

pub type SpindleCode = m3 | m4 | m5
pub type RetractCode = g98 | g99
pub type CycleCode = g73 | g81 | g82 | g83 | g84 | g85

pub table ToolWords | text: Str   | applies: Bool | cancels: Bool {
  g43               | "G43 H1"    | true          | false
  g43_with_m6       | "G43 H2 M6" | true          | false
  m6                | "M6"        | false         | true
  g49               | "G49"       | false         | true
}
