// What a new thumbnail's file holds. It's a PPM whose comment gives the crop and a seal, which is a
// hash of the original and the thumbnail's own pixels. So the file alone shows whether it's still
// right, and there's no journal that could disagree with it.
import codec
import sha256 { Sha256 }
import ./geometry { Crop, Extent, Point, shows }
import ./ppm
import ./style { Format }

// The SHA-256 hash of an original's whole file.
pub type Fingerprint = [u8; 32]

// How to make one thumbnail from its picture.
pub type Recipe {
  pub readonly name: Text,
  pub readonly focus: Point,
  pub readonly crop: Crop,
  pub readonly extent: Extent,
}
  claim shows(@crop, @focus)

pub spec fn is_for(recipe: Recipe, picture_name: Str, format: Format) -> Bool {
  recipe.name == "{format.label}.{picture_name}" and recipe.extent == format.extent
}

// Returns none if the focal point is outside the picture.
pub fn Recipe.of(picture_name: Str, picture: Extent, focus: Point, format: Format) -> Recipe? {
  claim (result is not none) == (focus.x < picture.width and focus.y < picture.height)
  claim if result is some(recipe) {
    recipe.focus == focus and is_for(recipe, picture_name, format)
  }

  claim if result is some(recipe) {
    recipe.crop == geometry.crop_around(focus, picture, format.extent)
  }

  if not picture.has(focus) { return none }
  crop = geometry.crop_around(focus, picture, format.extent)
  Recipe { name: format.thumbnail_name(picture_name), focus, crop, extent: format.extent }
}

fn Recipe.header(self, seal: [u8; 32]) -> Text {
  crop = "{@crop.width}x{@crop.height}+{@crop.left}+{@crop.top}"
  ppm.header_text(@extent, "rethumb crop={crop} seal={codec.hex(seal)}")
}

// A seal's text is always the same length, so this is known before any pixel is read.
pub fn Recipe.file_size(self) -> Size { @header([0; 32]).size + ppm.pixel_bytes(@extent) }

pub fn Recipe.encode(self, source: Fingerprint, pixels: [u8]) -> List<u8> {
  require pixels.size == ppm.pixel_bytes(@extent)

  var seal = Sha256.new()
  seal.add(source)
  seal.add(pixels)
  concat([@header(seal.digest()), pixels])
}

// Says whether `file` is this whole thumbnail, made from this source with this crop.
pub fn Recipe.is_finished(self, source: Fingerprint, file: [u8]) -> Bool {
  file.size == @file_size() and file == @encode(source, file.last_items(ppm.pixel_bytes(@extent)))
}
