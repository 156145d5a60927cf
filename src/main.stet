// rethumb LIBRARY --size LABEL=WIDTHxHEIGHT...
import cli
import io
import ./library
import ./report { Report }
import ./style { Style }

// Remakes a photo library's thumbnails in new sizes, switching one whole album at a time.
data Options {
  library: cli.File,  // the folder that has a folder for each album
  sizes: Style,       // a size to make, such as small=160x160. Repeat it for each one
}

Options is cli.Cli { library as "LIBRARY", sizes as "--size LABEL=WxH" }

fn run(options: Options) -> u8 {
  folder = io.Folder.open_to_edit(options.library.path())

  // The system releases the lock however this process ends, so a kill doesn't leave it stale.
  _lock = folder.lock(0s) catch io.Error { reason: :busy, .. } {
    return io.report(2, "rethumb: another run is using this library")
  }

  var progress = Report()
  library.convert(folder, options.sizes, edit progress)
  progress.finish()
}

fn main() -> u8 {
  options = cli.read<Options>("rethumb") catch e { return cli.report(e) }
  run(options) catch e { io.report(2, "rethumb: {e}") }
}
