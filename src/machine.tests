// Helpers that set up and inspect a library, called lib, on a simulated machine.
import tasks
import server/scenarios {
  CommandResult, main_host, remove_file, run_command, start_command, write_file,
}
import ./samples { gradient }

pub type Files = Map<Text, List<u8>>

// Adds an album whose pictures are 0.ppm, 1.ppm and so on. Each has one old thumbnail.
pub fn add_album(name: Str, picture_count: Int, old_bytes: Int = 3) {
  main_host().edit_disk(disk => { disk.folders["lib/{name}/originals"] = true })
  for i in 0..picture_count {
    write_file("lib/{name}/originals/{i}.ppm", gradient(8, 4, u8(i)))
    write_file("lib/{name}/thumbnails/small.{i}.ppm", "o".repeat(old_bytes))
  }
}

// Returns all the files below a folder, by their paths from it.
pub fn files_in(folder: Str) -> Files {
  main_host().edit_disk(disk => {
    var found = Files()
    for path, contents in disk.files {
      if path.strip_prefix("{folder}/") is some(name) { found[name] = contents }
    }

    found
  })
}

pub fn shown(album: Str) -> Files { files_in("lib/{album}/thumbnails") }

pub fn has_staging(album: Str) -> Bool {
  main_host().edit_disk(disk => disk.is_folder("lib/{album}/.thumbnails.staged"))
}

// Leaves an album as a kill just before its switch would. The command has to convert only this one.
pub fn stage_without_switching(album: Str, command: Str) {
  before = shown(album)
  _ = run_command(command)
  for name, contents in shown(album) {
    write_file("lib/{album}/.thumbnails.staged/{name}", contents)
    remove_file("lib/{album}/thumbnails/{name}")
  }

  for name, contents in before { write_file("lib/{album}/thumbnails/{name}", contents) }
}

// Runs a command, and calls `serve` often enough meanwhile that it sees every draft.
pub fn run_beside_service(command: Str, serve: fn()) -> CommandResult {
  process = start_command(command)
  loop {
    if process.exit_code() is some(exit_code) {
      return CommandResult { exit_code, stdout: process.stdout(), stderr: process.stderr() }
    }

    serve()
    _ = tasks.sleep(100us)
  }
}

pub fn is_drafting(album: Str, picture: Str) -> Bool {
  main_host().edit_disk(disk => disk.files.has("lib/{album}/.thumbnails.staged/.{picture}"))
}
