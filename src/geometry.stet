// Chooses which part of a picture a thumbnail shows.

// The limit keeps a column's sum of 8-bit samples within 32 bits.
pub const max_side = 1 << 24

pub type Side = Int where 1 <= it <= max_side
pub type Offset = Int where 0 <= it < max_side

pub data Extent { width: Side, height: Side }

// A pixel, counted from 0 at the top left corner.
pub data Point { x: Offset, y: Offset }

pub data Crop { left: Offset, top: Offset, width: Side, height: Side }

pub fn Extent.has(self, point: Point) -> Bool { point.x < @width and point.y < @height }
pub fn Extent.middle(self) -> Point { Point { x: @width / 2, y: @height / 2 } }

pub spec fn shows(crop: Crop, point: Point) -> Bool {
  crop.left <= point.x < crop.left + crop.width and crop.top <= point.y < crop.top + crop.height
}

// Returns the largest part of the picture that has the thumbnail's shape, with the focal point as
// near its middle as the picture's edges allow.
pub fn crop_around(focus: Point, picture: Extent, thumbnail: Extent) -> Crop {
  proved require focus.x < picture.width and focus.y < picture.height
  claim never panics
  claim shows(result, focus)
  claim result.left + result.width <= picture.width and result.top + result.height <= picture.height

  // No more is cut off than the shape needs, and the shape is right to within a pixel.
  claim result.width == picture.width or result.height == picture.height
  claim -max(thumbnail.width, thumbnail.height)
    < result.width * thumbnail.height - result.height * thumbnail.width
    < max(thumbnail.width, thumbnail.height)

  width = min(picture.width, (picture.height * thumbnail.width).ceil_div(thumbnail.height))
  height = min(picture.height, (picture.width * thumbnail.height).ceil_div(thumbnail.width))
  Crop {
    left: (focus.x - width / 2).clamp(0, picture.width - width),
    top: (focus.y - height / 2).clamp(0, picture.height - height),
    width,
    height,
  }
}
