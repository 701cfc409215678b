// The G and M codes of the supported subset. A code that these tables don't list is reported.
part of block

type Code =
  | motion(Motion)
  | plane(Plane)
  | units(Units)
  | distance(Distance)
  | home(HomeCode)
  | cycle(Cycle)
  | end_cycle
  | retract(Retract)
  | spindle(Spindle)
  | coolant(is_on: Bool)
  | apply_length
  | cancel_length
  | tool_change
  | dwell
  | end_of_program
  | same_path  // It's understood, and has no effect on the programmed path.

fn look_up_code(word: Word) -> Code? {
  tenth = length.one / 10
  if word.number % tenth != 0 { return none }
  if word.letter == 'G' { g_code(word.number / tenth) } else { m_code(word.number / tenth) }
}

// Codes are looked up in tenths, so G1 is 10 and G91.1 is 911.
table g_code(tenths: Int) -> Code? {
  0          => :motion(:rapid)
  10         => :motion(:linear)
  20         => :motion(:circular(:clockwise))
  30         => :motion(:circular(:counterclockwise))
  40         => :dwell
  170        => :plane(:xy)
  180        => :plane(:zx)
  190        => :plane(:yz)
  200 or 700 => :units(:inch)
  210 or 710 => :units(:mm)
  280        => :home(:return_home)
  530        => :home(:from_home)
  430        => :apply_length
  490        => :cancel_length
  730        => :cycle(:g73)
  800        => :end_cycle
  810        => :cycle(:g81)
  820        => :cycle(:g82)
  830        => :cycle(:g83)
  840        => :cycle(:g84)
  850        => :cycle(:g85)
  900        => :distance(:absolute)
  910        => :distance(:incremental)
  980        => :retract(:to_start)
  990        => :retract(:to_r)
  400        => :same_path  // no cutter compensation
  540        => :same_path  // the first work offset, in which all positions are given
  911        => :same_path  // arc centers are given from the arc's start
  940        => :same_path  // feed per minute
  else       => none
}

table m_code(tenths: Int) -> Code? {
  20 or 300 => :end_of_program
  30        => :spindle(:forward)
  40        => :spindle(:reverse)
  50        => :spindle(:stopped)
  60        => :tool_change
  70 or 80  => :coolant(true)  // Mist and flood can be on together.
  90        => :coolant(false)
  0 or 10   => :same_path  // pause
  290       => :same_path  // rigid tapping
  else      => none
}
