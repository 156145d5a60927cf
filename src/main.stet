// rethumb LIBRARY --size LABEL=WxH... [--album NAME]... [--budget BYTES] [--carry-over] [--dry-run]
import cli
import io
import settings
import ./album
import ./library
import ./preview
import ./report { Report }
import ./staging
import ./style { Style }

// Only src/staging.stet changes the disk.
claim never uses files except [
  files.read,
  io.Folder.open_to_edit,
  io.Folder.lock,
  staging.prepare,
  staging.add,
  staging.share,
  staging.match_thumbnail,
  staging.sync_carried,
  staging.switch,
  staging.clear,
]

// So the claims on Job.convert cover all that's ever staged or shown.
claim never uses staging.prepare except [album.Job.convert]
claim never uses staging.add except [album.Job.convert]
claim never uses staging.share except [album.Job.convert]
claim never uses staging.match_thumbnail except [album.Job.convert]
claim never uses staging.switch except [album.Job.convert]
claim never uses album.Job.convert except [library.convert]

// Remakes a photo library's thumbnails in new sizes, switching one whole album at a time.
data Options {
  library: cli.File,  // the folder that has a folder for each album
  sizes: Style,       // a size to make, such as small=160x160
  albums: Names,      // an album to convert, if not all of them
  budget: Budget?,    // the most that all thumbnails, old and new, may take at once, such as 20G
  carry_over: Bool,   // keep the shown thumbnails that are already right, and make only the rest
  dry_run: Bool,      // print the plan, and change nothing
}

Options is cli.Cli {
  library as "LIBRARY"
  sizes as "--size LABEL=WxH"
  albums as "--album NAME"
  budget as "--budget BYTES"
}

// An album's name may begin with a dash.
type Names = List<cli.AnyText>

type Budget { bytes: Size }

Budget is Shown, FromText {
  misfit = "expected a number of bytes, such as 500M or 20G"

  fn text(self) -> Text { "{@bytes}" }

  fn read(text: Str) -> Budget? {
    Budget { bytes: try Size.of(try settings.SizeBase.binary.parse_size(text)) }
  }
}

// The system releases the lock however this process ends, so a kill doesn't leave it stale.
fn run(options: Options) -> Report {
  claim if options.dry_run {
    library.convert never called and io.Folder.open_to_edit never called
  }

  claim before library.convert(_, names, formats, limit, may_carry) {
    names == options.albums.map(name => name.text())
      and formats == options.sizes
      and limit == options.budget?.bytes
      and may_carry == options.carry_over
  }

  path = options.library.path()
  named = options.albums.map(name => name.text())
  budget = options.budget?.bytes
  if options.dry_run {
    folder = io.Folder.open_to_read(path)
    _lock = folder.lock(0s, shared: true)
    preview.show(folder, named, options.sizes, budget, options.carry_over)
  } else {
    folder = io.Folder.open_to_edit(path)
    _lock = folder.lock(0s)
    library.convert(folder, named, options.sizes, budget, options.carry_over)
  }
}

fn main() -> u8 {
  options = cli.read<Options>("rethumb") catch e { return cli.report(e) }
  report = run(options) catch e {
    if e is io.Error { reason: :busy, .. } {
      return io.report(2, "rethumb: another run is using this library")
    }

    return io.report(2, "rethumb: {e}")
  }

  report.finish()
}
