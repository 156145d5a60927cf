// Pictures for tests.

// Returns a PPM file in which a pixel's red is its x, its green is its y and its blue is `tint`.
pub fn gradient(width: Int, height: Int, tint: u8 = 0) -> List<u8> {
  var file = copy "P6\n{width} {height}\n255\n".bytes
  for y in 0..height {
    for x in 0..width { file.extend([u8.wrap(x), u8.wrap(y), tint]) }
  }

  file
}
