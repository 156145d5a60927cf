fn parse(file: [u8]) -> Header { parse_header(file, file.size) }

test "a header may have comments and any white space" {
  extent = Extent { width: 2, height: 1 }
  expect parse("P6 2 1 255\nrgbRGB") == Header { extent, size: 11 }
  expect parse("P6\r\n# one\n#two\r2\t# 9\n1\n255 rgbRGB") == Header { extent, size: 27 }
}

test "pixels that look like white space or a comment are pixels" {
  expect parse("P6 1 1 255\n\n# ").size == 11
}

test "each flaw is named" {
  expect parse("") fails Flaw.not_ppm
  expect parse("P3 1 1 255\n0 0 0") fails Flaw.not_ppm
  expect parse(
    each("P6", "P61 1 255\nrgb", "P6 1 -1 255\nrgb", "P6 # 1 1 255")
  ) fails Flaw.bad_header
  expect parse(each("P6 1 1 25", "P6 1 1 255xrgb")) fails Flaw.bad_header
  expect parse("P6 99999999999999999999 1 255\n") fails Flaw.bad_header
  expect parse(each("P6 0 1 255\n", "P6 1 16777217 255\n")) fails Flaw.bad_extent
  expect parse("P6 1 1 65535\nrrggbb") fails Flaw.not_8_bit
  expect parse("P6 16777216 16777216 255\nrgb") fails Flaw.too_short
  expect parse("P6 1 1 255\nrgb\n") fails Flaw.too_long
}

test "a header that was written reads back" (extent: Extent) {
  text = header_text(extent, "a 1 #")
  expect parse_header(text, text.size + pixel_bytes(extent)) == Header { extent, size: text.size }
}

test "a damaged file is refused, or else has as many pixels as it says" (at: u8, byte: u8?) {
  var file = copy "P6\n# note\n2 1\n255\nrgbRGB".bytes
  index = Int(at) % file.size
  if byte is some(replacement) { file[index] = replacement } else { file.truncate(index) }
  header = parse(file) catch _ { return }
  expect file[header.size..].size == header.extent.width * header.extent.height * 3
}
