// Places names on a map so that none covers another, or a marker.
import ./frame { Point }

// `at` is the middle of the text, and `size` is its font's, in the drawing's units.
pub data Label { text: Text, at: Point, is_village: Bool, size: F64 }

// A name's size where the map is wide enough.
const usual_village_size = 15.0
const usual_district_size = 11.0

// The drawing shrinks to fit a phone, so its names grow to stay readable: 12 pixels for a village,
// and 10 for a district.
pub fn Label.new(text: Str, at: Point, is_village: Bool, map_pixels: F64) -> Label {
  (usual, least_pixels) = if is_village {
    (usual_village_size, 12.0)
  } else {
    (usual_district_size, 10.0)
  }

  Label { text, at, is_village, size: max(usual, (least_pixels * frame.width / map_pixels).ceil()) }
}

// This fits a village's name of the usual size, with a unit to spare above and below. Smaller names
// get as much room.
const usual_line_height = usual_village_size + 2.0

fn Label.line_height(self) -> F64 {
  if @size > usual_village_size { 1.25 * @size } else { usual_line_height }
}

// How wide a character is, as a share of its size. It's an estimate, since the text hasn't been
// drawn yet.
const character_width = 0.614

fn Label.half_width(self) -> F64 { F64(@text.char_count()) * @size * character_width / 2.0 }

// Earlier labels choose first, and one that has no room is left out.
pub fn arrange(wanted: [Label], markers: [Point]) -> List<Label> {
  var placed = List<Label>()
  for label in wanted {
    if choices(label).first_where(it => has_room(it, placed, markers)) is some(free) {
      placed.push(free)
    }
  }

  placed
}

// A village's name goes to the right of its marker, or else to the left, above or below.
fn choices(label: Label) -> List<Label> {
  if not label.is_village { return [label] }
  aside = label.half_width() + 10.0
  line = label.line_height()
  shifts = [(aside, 0.0), (-aside, 0.0), (0.0, -line - 1.0), (0.0, line + 2.0)]
  shifts.map(((x, y)) => Label { ..label, at: Point { x: label.at.x + x, y: label.at.y + y } })
}

fn has_room(label: Label, placed: [Label], markers: [Point]) -> Bool {
  (reach, line) = (label.half_width(), label.line_height())
  reach <= label.at.x <= frame.width - reach
    and line / 2.0 <= label.at.y <= frame.height - line / 2.0
    and not markers.any(marker => is_near(label.at, marker, reach + 8.0, line))
    and not placed.any(other => {
      is_near(label.at, other.at, reach + other.half_width() + 4.0, max(line, other.line_height()))
    })
}

fn is_near(a: Point, b: Point, across: F64, down: F64) -> Bool {
  (a.x - b.x).abs() < across and (a.y - b.y).abs() < down
}

test "of five villages in one spot, four are labeled around it" {
  at = Point { x: 100.0, y: 100.0 }
  placed = arrange(["A", "B", "C", "D", "E"].map(text => Label(text, at, true, frame.width)), [at])
  expect placed.map(it => "{it.text} {it.at.x.to_fixed(0)} {it.at.y.to_fixed(0)}")
    == ["A 115 100", "B 85 100", "C 100 82", "D 100 119"]
}
