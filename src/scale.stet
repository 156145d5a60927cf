// Scales a crop to a thumbnail's size. Each new pixel is the exact average of the area that it
// covers. The picture arrives a row at a time, so it never has to fit in memory.
//
// To keep to whole numbers, lengths are measured in steps that divide both kinds of pixel. Across,
// a picture's pixel is `target.width` steps and a thumbnail's is `crop.width`, and likewise down.
import ./geometry { Crop, Extent }
import ./ppm { channels }

pub type Scaler {
  crop: Crop,
  target: Extent,
  // For each sample across the crop, its weighted sum over the thumbnail row that's being made.
  column_sums: List<u32>,
  pub readonly pixels: List<u8> = [],
}

pub fn Scaler.new(crop: Crop, target: Extent) -> Scaler {
  Scaler { crop, target, column_sums: List.filled(crop.width * channels, u32(0)) }
}

// Takes row `y` of the whole picture. After the last one, `pixels` has the thumbnail.
pub fn Scaler.add_row(edit self, y: Int, row: [u8]) {
  if not (@crop.top <= y < @crop.top + @crop.height) { return }
  samples = row[@crop.left * channels..(@crop.left + @crop.width) * channels]

  var step = (y - @crop.top) * @target.height
  end = step + @target.height
  while step < end {
    target_row_end = (step + 1).round_up(@crop.height)
    weight = min(end, target_row_end) - step
    add_weighted(edit @column_sums, samples, u32(weight))
    step += weight
    if step == target_row_end { @finish_row() }
  }
}

fn add_weighted(edit sums: [u32], samples: [u8], weight: u32) {
  require sums.size == samples.size, weight <= geometry.max_side

  for i, sample in samples { sums[i] += u32(sample) * weight }
}

fn Scaler.finish_row(edit self) {
  area = @crop.width * @crop.height
  var column = 0, step = 0
  for _ in 0..@target.width {
    var totals = [0; channels]
    end = step + @crop.width
    while step < end {
      column_end = (column + 1) * @target.width
      weight = min(end, column_end) - step
      for channel in 0..channels {
        totals[channel] += Int(@column_sums[column * channels + channel]) * weight
      }

      step += weight
      if step == column_end { column += 1 }
    }

    for total in totals { @pixels.push(u8((total + area / 2) / area)) }
  }

  for edit sum in @column_sums { sum = 0 }
}
