// rethumb LIBRARY --size LABEL=WIDTHxHEIGHT... [--budget BYTES]
import cli
import io
import settings
import system
import ./library
import ./style { Style }

// Remakes a photo library's thumbnails in new sizes, switching one whole album at a time.
data Options {
  library: cli.File,  // the folder that has a folder for each album
  sizes: Style,       // a size to make, such as small=160x160. Repeat it for each one
  budget: Budget?,    // the most that all thumbnails, old and new, may take at once, such as 20G
}

Options is cli.Cli {
  library as "LIBRARY", sizes as "--size LABEL=WxH", budget as "--budget BYTES"
}

type Budget { bytes: Size }

Budget is Shown, FromText {
  misfit = "expected a number of bytes, such as 500M or 20G"

  fn text(self) -> Text { "{@bytes}" }

  fn read(text: Str) -> Budget? {
    Budget { bytes: try Size.of(try settings.SizeBase.binary.parse_size(text)) }
  }
}

fn run(options: Options) -> u8 {
  folder = io.Folder.open_to_edit(options.library.path())

  // The system releases the lock however this process ends, so a kill doesn't leave it stale.
  _lock = folder.lock(0s) catch io.Error { reason: :busy, .. } {
    return io.report(2, "rethumb: another run is using this library")
  }

  budget = options.budget?.bytes else system.no_limit
  library.convert(folder, options.sizes, budget).finish()
}

fn main() -> u8 {
  options = cli.read<Options>("rethumb") catch e { return cli.report(e) }
  run(options) catch e { io.report(2, "rethumb: {e}") }
}
