// What can be wrong with a line of a program, and how each thing is put to the user.
import ./arc { Fault }
import ./block { HomeCode }
import ./length { Places, Units }
import ./space { Plane }

pub type Problem =
  | unexpected_character(byte: u8)
  | unclosed_comment
  | nested_comment
  | words_after_semicolon
  | block_skip
  | bad_number(word: Text)
  | number_too_large(word: Text)
  | unsupported_code(word: Text)
  | unsupported_word(word: Text)
  | contradiction(word: Text)
  | negative(word: Text)
  | unsupported_dwell
  | time_without_dwell
  | unsupported_home_form(HomeCode)
  | no_home(HomeCode)
  | from_home_modes
  | g43_without_h
  | h_without_g43
  | no_tool_length
  | lost_height
  | cycle_without_peck
  | peck_without_cycle
  | during_cycle(words: Text)
  | hole_modes
  | hole_without_levels
  | hole_without_depth
  | start_below_r
  | no_motion
  | out_of_range
  | center_without_arc
  | arc_without_center(Plane)
  | center_and_radius
  | center_off_plane(Plane)
  | rejected_arc(Fault, Units)
  | no_feed
  | stale_feed
  | spindle_stopped
  | after_the_end(last_line: Int)
  | cut_off
  | no_blocks

pub fn Problem.message(self) -> Text {
  match self {
    :unexpected_character(byte) => "unexpected {describe_byte(byte)}"
    :unclosed_comment => "a comment has no closing ')'"
    :nested_comment => "a comment has another '(' inside it"
    :words_after_semicolon =>
      "the words after ';' are a comment on some machines, and run on others"
    :block_skip => "unsupported block skip '/': the path would depend on a switch at the machine"
    :bad_number(word) => "{word} isn't a letter followed by a number"
    :number_too_large(word) => "the number in {word} is beyond a billion"
    :unsupported_code(word) => "unsupported code {word}"
    :unsupported_word(word) => "unsupported word {word}"
    :contradiction(word) => "{word} contradicts an earlier word on its line"
    :negative(word) => "{word} can't be negative"
    :unsupported_dwell => "unsupported form of G4: it needs a P, and no move or F on its line"
    :time_without_dwell => "unsupported word P, on a line with no G4 or cycle code"
    :unsupported_home_form(code) =>
      "unsupported form of {code.label}: besides --home, it needs an X, Y or Z, and no I, J, K or R"
    :no_home(code) => "{code.label} goes by machine zero, so give that with --home X,Y,Z"
    :from_home_modes => "G53 needs G90 and G0 in force"
    :g43_without_h => "G43 needs a whole H above zero on its line"
    :h_without_g43 => "unsupported word H, on a line with no G43"
    :no_tool_length =>
      "this move needs a tool length, but G49 or M6 cancelled it, with no G43 since"
    :lost_height => "the tool length may have changed at a G49 or M6, so this cut's height is"
      + " unknown: it needs a G0 or G1 to a Z in G90 first, with G43 in force"
    :cycle_without_peck => "G73 and G83 need a Q above zero on their line"
    :peck_without_cycle => "unsupported word Q, on a line with no G73 or G83"
    :during_cycle(words) => "{words} can't be given while a drilling cycle lasts"
    :hole_modes => "a hole needs G17 and G90 in force"
    :hole_without_levels => "a cycle's first hole needs both a Z and an R"
    :hole_without_depth => "a hole needs a Z below R"
    :start_below_r => "the cutter starts this hole below R, so it may be in the work"
    :no_motion => "a position is given, but no motion code (G0 to G3) is in force"
    :out_of_range => "a position, distance or feed is beyond a billion millimeters"
    :center_without_arc => "I, J, K or R is given, but neither G2 nor G3 is in force"
    :arc_without_center(plane) =>
      "an arc in the {plane.label} plane needs {plane.first.center_letter}, "
        + "{plane.second.center_letter} or R"
    :center_and_radius => "an arc has both a center and an R"
    :center_off_plane(plane) =>
      "unsupported word {plane.normal.center_letter} on an arc in the {plane.label} plane"
    :rejected_arc(fault, units) => "arc rejected: {describe_fault(fault, units)}"
    :no_feed => "a cut has no feed: it needs an F above zero, on this line or an earlier one"
    :stale_feed => "a cut needs a new F, since its feed was given in other units"
    :spindle_stopped => "a cut is made with the spindle stopped: it needs an M3 or M4 after an M5"
      + " or M6, and an S above zero after an S0"
    :after_the_end(last_line) => "the program ended on line {last_line}, so this would never run"
    :cut_off => "the file may be cut off: it opens with '%', but has no M2, M30 or closing '%'"
    :no_blocks => "the file has no blocks, so there's no program to check"
  }
}

fn describe_fault(fault: Fault, units: Units) -> Text {
  match fault {
    :radii_differ(start, end, tolerance) => {
      places = places_to_show_gap(start, end, tolerance, units)
      "start radius {units.label(start, places)} and end radius {units.label(end, places)}"
        + " differ by more than the tolerance, {units.label(tolerance, places)}"
    }
    :zero_radius => "its radius is zero"
    :may_be_full_circle => "it may be a full circle to a machine, since it ends less than"
      + " {units.label(units.step, units.places)} from its start along both axes of its plane"
    :radius_too_short(given, needed, tolerance) => {
      places = places_to_show_gap(given, needed, tolerance, units)
      "radius {units.label(given, places)} is short of the {units.label(needed, places)} that its"
        + " ends need by more than the tolerance, {units.label(tolerance, places)}"
    }
    :full_circle_by_radius => "R can't place the center of an arc that ends where it starts"
  }
}

// Shows more places than usual if rounding would make two lengths look within the tolerance.
fn places_to_show_gap(a: Int, b: Int, tolerance: Int, units: Units) -> Places {
  for places in units.places..length.max_places {
    gap = (units.rounded(a, places) - units.rounded(b, places)).abs()
    if gap > units.rounded(tolerance, places) { return places }
  }

  length.max_places
}

// Any byte may turn up in a file, and only visible ASCII is safe to print.
fn describe_byte(byte: u8) -> Text {
  if byte is '!'..='~' { "character '{Char(byte)}'" } else { "byte 0x{byte.hex(2)}" }
}
