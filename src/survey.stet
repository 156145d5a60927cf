// Finds out what each album in a library needs, and changes nothing.
import io
import ./album
import ./pictures { Changed }
import ./plan { Cost }
import ./space { Usage }
import ./style { Format }

// An album that's `left_out` wasn't named. It's only measured, since the budget covers it too.
pub type Finding =
  | left_out
  | up_to_date
  | waiting(cost: Cost, reusable: Set<Text>)
  | unreadable(LogLine)

// `usage` is none if the album's thumbnails couldn't even be measured.
pub data Survey { album: Text, usage: Usage?, finding: Finding }

pub data NoSuchAlbum { name: Text }

pub NoSuchAlbum is Shown {
  fn text(self) -> LogLine { "no album named {@name}" }
}

// If any albums are `named`, the others are left out.
pub spec fn includes(named: [Text], name: Str) -> Bool { named.is_empty() or named.has(name) }

pub fn all_albums(
  library: io.Folder,
  named: [Text],
  formats: [Format],
  may_carry: Bool,
) -> List<Survey> {
  claim if succeeds {
    last album_names returned names and result.map(one => one.album) == names
  }

  claim if succeeds {
    every found in result {
      (found.finding is not :left_out) == includes(named, found.album)
    }
  }

  claim if succeeds {
    last album_names returned names and every name in named { names.has(name) }
  }

  all = album_names(library)
  known = Set.of(all)
  if named.first_where(name => not known.has(name)) is some(name) { fail NoSuchAlbum { name } }
  included = if named.is_empty() { known } else { Set.of(named) }
  all.map(name => one_album(library, name, included.has(name), formats, may_carry))
}

fn album_names(library: io.Folder) -> List<Text> {
  claim if succeeds { not result.has("lost+found") }
  claim if succeeds {
    last io.Folder.list(path: "") returned entries and every entry in entries {
      if entry.stat.kind is :folder
          and not entry.name.starts_with(".")
          and entry.name != "lost+found" {
        result.has(entry.name)
      }
    }
  }

  // A link is included so that it gets reported, though it's never followed.
  library.list()
    .filter(entry => entry.stat.kind is :folder | :link and is_album_name(entry.name))
    .map(entry => entry.name)
}

// A library that's at the top of a disk has that disk's lost+found, which only root can open.
fn is_album_name(name: Str) -> Bool { not name.starts_with(".") and name != "lost+found" }

fn one_album(
  library: io.Folder,
  name: Str,
  is_included: Bool,
  formats: [Format],
  may_carry: Bool,
) -> Survey {
  claim result.album == name
  claim (result.finding is not :left_out) == is_included
  claim never uses files except [io.Folder.subfolder, space.measure, find_job]
  claim if not is_included { find_job never called }
  claim every space.measure returned taken { result.usage == taken }
  claim if space.measure failed _ { result.usage is none }

  var measured: Usage? = none
  finding: Finding = {
    folder = library.subfolder(name) catch e {
      // A link, or an album that has just been removed, has no thumbnails in the library.
      if e.reason is :link | :missing { measured = Usage {} }
      fail e
    }

    usage = space.measure(folder)
    if not is_included { return Survey { album: name, usage, finding: :left_out } }
    measured = usage
    match find_job(folder, formats, may_carry) {
      some(job) => :waiting(job.cost(usage), job.reusable)
      none => :up_to_date
    }
  } catch e {
    if is_included { :unreadable("{e}") } else { :left_out }
  }

  Survey { album: name, usage: measured, finding }
}

// An album that changes just as it's surveyed mustn't lose its place in the plan.
pub fn find_job(folder: io.Folder, formats: [Format], may_carry: Bool) -> album.Job? {
  for _ in 1..album.max_tries {
    return album.job_for(folder, formats, may_carry) catch Changed(_) { continue }
  }

  album.job_for(folder, formats, may_carry)
}
