// Machine zero in the program's coordinates, as the user writes it: `-300,-200,6in`.
import ./length { Units }
import ./space { Axis, PerAxis, Point }

pub data Home { point: Point }

pub Home is Shown, FromText {
  misfit = "must be three lengths with commas between them, such as -300,-200,6in"

  fn text(self) -> Text {
    Axis.all.map(axis => Units.mm.format(@point.on(axis), 9).without_trailing_zeros()).join(",")
  }

  fn read(text: Str) -> Home? {
    [x, y, z] = text.split(',').list() else return none
    Home {
      point: PerAxis {
        x: try length.parse_length(x),
        y: try length.parse_length(y),
        z: try length.parse_length(z),
      },
    }
  }
}

expect Home.read("-300,+.5mm,6in")?.point
  == PerAxis { x: -300_000_000_000, y: 500_000_000, z: 152_400_000_000 }

expect Home.read("-300,+.5mm,6in")?.text() == "-300,0.5,152.4"

test "what isn't three lengths is refused" {
  expect Home.read(
    each(
      "",
      "1",
      "1,2",
      "1,2,3,",
      "1,2,3,4",
      "1,,3",
      "1, 2,3",
      "1,2,3cm",
      "X1,Y2,Z3",
      "0,0,-40000000in",
    )
  ) is none
}
