// The new style: the sizes that every picture gets a thumbnail in.
import ./geometry { Extent }

// A thumbnail is held in memory whole.
pub const max_side = 10_000

// A label has no dot, so two thumbnails never have the same name.
const label_bytes = ascii_set_where(c => c is 'a'..='z' | 'A'..='Z' | '0'..='9' | '-' | '_')

fn is_label(text: Str) -> Bool {
  not text.is_empty() and text.skip(0, label_bytes) == text.size
}

pub type Format { pub readonly label: Text, pub readonly extent: Extent }

pub Format is Shown, FromText {
  misfit = "expected LABEL=WIDTHxHEIGHT, as in small=160x120, with sides from 1 to 10000"

  fn text(self) -> Text { "{@label}={@extent.width}x{@extent.height}" }

  fn read(text: Str) -> Format? {
    (label, size) = text.cut('=')
    if not is_label(label) { return none }
    (width, height) = (try size).cut('x')
    extent = Extent { width: try parse_side(width), height: try parse_side(try height) }
    Format { label, extent }
  }
}

fn parse_side(digits: Str) -> geometry.Side? {
  side = try digits.parse_digits(10)
  if 1 <= side <= max_side { side } else { none }
}

pub fn Format.thumbnail_name(self, picture_name: Str) -> Text { "{@label}.{picture_name}" }

// Returns the NAME in LABEL.NAME, for any label.
pub fn picture_of(thumbnail_name: Str) -> Str? {
  (label, picture_name) = thumbnail_name.cut('.')
  if is_label(label) { picture_name } else { none }
}

pub fn has_distinct_labels(formats: [Format]) -> Bool {
  formats.all(format => formats.count(other => other.label == format.label) == 1)
}

pub type Style = List<Format>
  where not it.is_empty() and has_distinct_labels(it),
    "needs one or more sizes, with different labels"
