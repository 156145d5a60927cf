import random

type Small = Int where 1 <= it <= 7
type Margin = Int where 0 <= it <= 2

fn scaled(picture: [u8], width: Int, crop: Crop, target: Extent) -> List<u8> {
  var scaler = Scaler(crop, target)
  for y in 0..picture.size / (width * 3) {
    scaler.add_row(y, picture[y * width * 3..(y + 1) * width * 3])
  }

  scaler.pixels
}

// Enlarges the crop until both kinds of pixel are whole numbers of dots, and averages the dots.
fn plainly_scaled(picture: [u8], width: Int, crop: Crop, target: Extent) -> List<u8> {
  var pixels = List<u8>()
  for index in 0..target.width * target.height * 3 {
    (x, y, channel) = (index / 3 % target.width, index / 3 / target.width, index % 3)
    var dots = List<F64>()
    for dot_y in y * crop.height..(y + 1) * crop.height {
      for dot_x in x * crop.width..(x + 1) * crop.width {
        (column, row) = (crop.left + dot_x / target.width, crop.top + dot_y / target.height)
        dots.push(F64(picture[(row * width + column) * 3 + channel]))
      }
    }

    pixels.push(u8((dots.sum() / F64(dots.size)).round().to_int() else panic("not a number")))
  }

  pixels
}

test "four pixels become their average" {
  picture: List<u8> = [0, 10, 255, 100, 10, 255, 0, 10, 255, 102, 11, 255]
  crop = Crop { left: 0, top: 0, width: 2, height: 2 }
  expect scaled(picture, 2, crop, Extent { width: 1, height: 1 }) == [51, 10, 255]
}

test "shrinking and enlarging match a plain version" (
  crop_size: (Small, Small),
  target_size: (Small, Small),
  margins: [Margin; 4],
  seed: u32,
) {
  crop = Crop { left: margins[0], top: margins[1], width: crop_size.0, height: crop_size.1 }
  target = Extent { width: target_size.0, height: target_size.1 }
  (width, height) = (crop.left + crop.width + margins[2], crop.top + crop.height + margins[3])
  var rng = random.new(seed)
  picture = List.filled_by(width * height * 3, _ => u8(rng.below(256)))
  expect scaled(picture, width, crop, target) == plainly_scaled(picture, width, crop, target)
}
