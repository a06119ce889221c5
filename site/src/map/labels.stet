// Places names on a map so that none covers another, or a marker.
import ./frame { Point }

// `at` is the middle of the text.
pub data Label { text: Text, at: Point, is_village: Bool }

const line_height = 17.0

// This is an estimate, since the text hasn't been drawn yet.
fn Label.half_width(self) -> F64 {
  F64(@text.char_count()) * (if @is_village { 4.6 } else { 3.4 })
}

// Earlier labels choose first, and one that has no room is left out.
pub fn arrange(wanted: [Label], markers: [Point]) -> List<Label> {
  var placed = List<Label>()
  for label in wanted {
    if choices(label).first_where(it => has_room(it, placed, markers)) is some(free) {
      placed.push(free)
    }
  }

  placed
}

// A village's name goes to the right of its marker, or else to the left, above or below.
fn choices(label: Label) -> List<Label> {
  if not label.is_village { return [label] }
  aside = label.half_width() + 10.0
  shifts = [(aside, 0.0), (-aside, 0.0), (0.0, -18.0), (0.0, 19.0)]
  shifts.map(((x, y)) => Label { ..label, at: Point { x: label.at.x + x, y: label.at.y + y } })
}

fn has_room(label: Label, placed: [Label], markers: [Point]) -> Bool {
  reach = label.half_width()
  reach <= label.at.x <= frame.width - reach
    and line_height / 2.0 <= label.at.y <= frame.height - line_height / 2.0
    and not markers.any(marker => is_near(label.at, marker, reach + 8.0))
    and not placed.any(other => is_near(label.at, other.at, reach + other.half_width() + 4.0))
}

fn is_near(a: Point, b: Point, across: F64) -> Bool {
  (a.x - b.x).abs() < across and (a.y - b.y).abs() < line_height
}

test "of five villages in one spot, four are labeled around it" {
  at = Point { x: 100.0, y: 100.0 }
  placed =
    arrange(["A", "B", "C", "D", "E"].map(text => Label { text, at, is_village: true }), [at])
  expect placed.map(it => "{it.text} {it.at.x.to_fixed(0)} {it.at.y.to_fixed(0)}")
    == ["A 115 100", "B 85 100", "C 100 82", "D 100 119"]
}
