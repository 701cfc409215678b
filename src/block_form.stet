// The words that a code needs beside it on its line, and those that it can't take.
part of block

// Machines read a dwell's X or F as its time, and a P with no G4 or cycle code as extra turns
// or a subprogram.
fn Block.dwell_problem(self) -> Problem? {
  if not @is_dwell {
    return if @dwell_time is none or @cycle is not none { none } else { :time_without_dwell }
  }

  if @dwell_time is none or @has_move() or @feed is not none { :unsupported_dwell } else { none }
}

// Machines disagree on which axes a bare G28 moves.
fn Block.home_form_problem(self) -> Problem? {
  code = try @home_code
  if has_any(@target) and not @has_center_or_r() { none } else { :unsupported_home_form(code) }
}

fn Block.h_problem(self) -> Problem? {
  if not @applies_length {
    return if @length_register is none { none } else { :h_without_g43 }
  }

  is_good = @length_register is some(register) and register > 0 and register % length.one == 0
  if is_good { none } else { :g43_without_h }
}

fn Block.peck_problem(self) -> Problem? {
  if not @is_pecking {
    return if @peck is none { none } else { :peck_without_cycle }
  }

  if @peck is some(peck) and peck > 0 { none } else { :cycle_without_peck }
}
