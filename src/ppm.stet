// The pixel files are binary PPM: a short text header, and then the rows from top to bottom, with a
// byte each of red, green and blue for every pixel.
import ./geometry { Extent, Side }

pub const channels = 3

// A header, with its comments, has to end within this many bytes.
pub const max_header_bytes = 4096

const white_space = ascii_set(" \t\r\n\u{b}\u{c}")
const line_end = ascii_set("\r\n")
const digits = ascii_set("0123456789")

// `size` is the number of bytes before the pixels.
pub data Header { extent: Extent, size: Size }

pub table Flaw | message: LogLine {
  not_ppm      | "it isn't a binary PPM file"
  bad_header   | "its header is damaged"
  bad_extent   | "its width and height have to be from 1 to 16,777,216"
  not_8_bit    | "its largest color value isn't 255"
  too_short    | "some of its pixels are missing"
  too_long     | "it has data after its pixels"
}

pub fn pixel_bytes(extent: Extent) -> Size { extent.width * extent.height * channels }

// Returns a header whose comment is one line of text.
pub fn header_text(extent: Extent, comment: Str) -> Text {
  "P6\n# {comment}\n{extent.width} {extent.height}\n255\n"
}

// Reads the header from a file's first bytes. Any byte is a valid sample, so a file that passes
// this has a whole picture in it.
pub fn parse_header(start: [u8], file_size: Size) -> Header {
  claim if succeeds { result.size + pixel_bytes(result.extent) == file_size }

  if not start.starts_with("P6") { fail Flaw.not_ppm }
  var at: Size = 2
  width = Side.of(next_number(start, edit at)) else fail Flaw.bad_extent
  height = Side.of(next_number(start, edit at)) else fail Flaw.bad_extent
  if next_number(start, edit at) != 255 { fail Flaw.not_8_bit }

  // Exactly one byte of white space comes next, and any more would be pixels.
  if not (start.get(at) is some(byte) and white_space.has(byte)) { fail Flaw.bad_header }
  header = Header { extent: Extent { width, height }, size: at + 1 }
  expected_size = header.size + pixel_bytes(header.extent)
  if file_size < expected_size { fail Flaw.too_short }
  if file_size > expected_size { fail Flaw.too_long }
  header
}

// Moves `at` past a number, and the white space or comments that have to come before it.
fn next_number(text: [u8], edit at: Size) -> Int {
  var start = text.skip(at, white_space)
  while text.get(start) == '#' {
    comment_size = text[start..].find_in(line_end) else fail Flaw.bad_header
    start = text.skip(start + comment_size, white_space)
  }

  end = text.skip(start, digits)
  if start == at or end == text.size { fail Flaw.bad_header }
  at = end
  text[start..end].to_int() else fail Flaw.bad_header
}
