// Converts all the albums in a library. What goes wrong in one doesn't stop the others.
import io
import ./album
import ./report { Report }
import ./staging
import ./style { Format }

// A link is listed so that it gets reported, though it's never followed.
fn album_names(library: io.Folder) -> List<Text> {
  library.list()
    .filter(entry => entry.stat.kind is :folder | :link and not entry.name.starts_with("."))
    .map(entry => entry.name)
}

pub fn convert(library: io.Folder, formats: [Format], edit report: Report) {
  for name in album_names(library) {
    folder = library.subfolder(name) catch e {
      report.add_kept(name, "{e}")
      continue
    }

    {
      if album.survey(folder, formats) is some(job) {
        job.convert(folder, formats)
        report.add_switched(name, job.missing().size, job.reusable.size)
      } else {
        report.add_up_to_date()
      }
    } catch e {
      report.add_kept(name, "{e}")
    }

    staging.clear(folder) catch e { report.add_not_cleared(name, "{e}") }
  }
}
