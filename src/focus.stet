// An album's focus.txt has a line for each focal point that its creator chose: X Y NAME.
import ./geometry { Offset, Point }

pub const file_name = "focus.txt"

pub table Mistake | message: LogLine {
  malformed       | "expected X Y NAME"
  repeated        | "that picture already has a focal point"
  no_such_picture | "the album has no such picture"
}

pub data BadLine { number: Int, mistake: Mistake }

pub BadLine is Shown {
  fn text(self) -> LogLine { "line {@number} of {file_name}: {@mistake.message}" }
}

// Returns the focal points by their pictures' names.
pub fn parse(text: Str, pictures: Set<Text>) -> Map<Text, Point> {
  var points = Map<Text, Point>()
  for index, line in text.lines() {
    if line.is_blank() { continue }
    number = index + 1
    (name, point) = parse_line(line) else fail BadLine { number, mistake: :malformed }
    if not pictures.has(name) { fail BadLine { number, mistake: :no_such_picture } }
    if points.has(name) { fail BadLine { number, mistake: :repeated } }
    points[name] = point
  }

  points
}

fn parse_line(line: Str) -> (Str, Point)? {
  (x, after_x) = line.cut(' ')
  (y, name) = (try after_x).cut(' ')
  (try name, Point { x: try parse_offset(x), y: try parse_offset(y) })
}

fn parse_offset(digits: Str) -> Offset? { Offset.of(try digits.parse_digits(10)) }
