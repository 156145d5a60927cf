const source: Fingerprint = [1; 32]

fn recipe(focus: Point, size: Str = "small=2x1") -> Recipe {
  format = Format.read(size) else panic("it's valid")
  Recipe.of("a.ppm", Extent { width: 20, height: 40 }, focus, format) else panic("it's inside")
}

fn usual() -> Recipe { recipe(Point { x: 3, y: 20 }) }

test "a thumbnail is a PPM of the size that was foretold" {
  file = usual().encode(source, "rgbRGB")
  expect file.starts_with("P6\n# rethumb crop=20x10+0+15 seal=")
  expect file.ends_with("\n2 1\n255\nrgbRGB")
  expect file.size == usual().file_size()
  expect ppm.parse_header(file, file.size).extent == Extent { width: 2, height: 1 }
}

test "a thumbnail is finished only for its own source, crop and size" {
  file = usual().encode(source, "rgbRGB")
  expect usual().is_finished(source, file)
  expect not usual().is_finished([2; 32], file)
  expect not recipe(Point { x: 3, y: 21 }).is_finished(source, file)
  expect not recipe(Point { x: 3, y: 20 }, "small=4x2").is_finished(source, file)

  // This focal point is another one, but it gives the same crop.
  expect recipe(Point { x: 19, y: 20 }).is_finished(source, file)
}

test "a thumbnail that's damaged or cut short isn't finished" {
  var file = usual().encode(source, "rgbRGB")
  at = each(0..usual().file_size())
  expect not usual().is_finished(source, file[..at])
  file[at] ^= 1
  expect not usual().is_finished(source, file)
}
