// These tests run the real main on a simulated machine.
import sim
import server/scenarios { CommandResult, run_command, write_file }
import ./machine { Files, has_staging, is_drafting, run_beside_service }
import ./main
import ./samples { gradient }

// Each of these thumbnails takes a block, and 46 bytes for its name.
const one_size = "lib --size s=2x2"
const two_sizes = "lib --size s=2x2 --size m=1x1"

fn with_tool(scene: fn()) { scenarios.run(main.main, autostart: false, scene) }

// `machine.files_in` would find a file under only one of its names.
fn read_shown(album: Str) -> Files {
  folder = io.Folder.open_to_read("lib/{album}/thumbnails")
  Map.of(folder.list_names(), name => (name, folder.read(name)))
}

// Adds an album, a, that shows a right s.p.ppm. Returns what it should show with both sizes.
fn add_converted_album() -> Files {
  write_file("lib/a/originals/p.ppm", gradient(2, 2))
  expect run_command(two_sizes).exit_code == 0
  new = read_shown("a")
  io.remove("lib/a/thumbnails/m.p.ppm")
  new
}

// Leaves s.p.ppm as a run would that was killed once it had carried that over.
fn carry_without_switching() {
  io.make_folders("lib/a/.thumbnails.staged")
  file_details.make_hard_link("lib/a/thumbnails/s.p.ppm", "lib/a/.thumbnails.staged/s.p.ppm")
}

fn switched(counts: Str) -> CommandResult {
  CommandResult { stdout: "switched a: {counts}\n1 switched, 0 up to date, 0 kept\n" }
}

fn kept(reason: Str) -> CommandResult {
  CommandResult { exit_code: 1, stdout: "kept a: {reason}\n0 switched, 0 up to date, 1 kept\n" }
}

test "without the option, what a killed run carried is reused, and counted once" with scenarios {
  with_tool(() => {
    new = add_converted_album()
    carry_without_switching()
    expect run_command("{two_sizes} --dry-run").stdout.starts_with(
      "thumbnails take 12380 bytes now\n"
        + "would switch a: it needs 4142 bytes of room, and frees 4142\n"
    )
    expect run_command("{two_sizes} --budget 16522") == switched("1 made, 1 reused")
    expect read_shown("a") == new and not has_staging("a")
  })
}

test "without the option, an album that loses what it carried needs room to make it"
    with scenarios {
  with_tool(() => {
    _ = add_converted_album()
    carry_without_switching()
    reason = "it needs 12380 bytes of room, and 8283 are left"
    expect run_command("{two_sizes} --budget 16521 --dry-run").stdout.contains(reason)
    expect run_command("{two_sizes} --budget 16521") == kept(reason) and not has_staging("a")
  })
}

type Meddling =
  | rewrite
  | rewrite_undated
  | replace
  | replace_with_original
  | replace_with_link
  | replace_with_folder
  | remove
  | rewrite_and_remove

// Does this to s.p.ppm, as the service might. None leaves a right thumbnail under that name.
fn Meddling.apply(self) {
  path: Path = "lib/a/thumbnails/s.p.ppm"
  before = file_details.metadata(path, false) else panic("it's there")
  if self is :rewrite | :rewrite_undated | :rewrite_and_remove {
    io.open_to_write(path).write_at(before.size - 1, "X")
  }

  if self is not :rewrite | :rewrite_undated { io.remove(path) }
  match self {
    :rewrite | :remove | :rewrite_and_remove => {}
    :rewrite_undated => file_details.set_times(path, before.modified, before.accessed)
    :replace => io.save(path, "X".repeat(before.size))
    :replace_with_original => file_details.make_hard_link("lib/a/originals/p.ppm", path)
    :replace_with_link => file_details.make_symlink("nowhere", path)
    :replace_with_folder => io.make_folders(path)
  }
}

test "whenever in the staging a carried thumbnail is spoiled, it isn't shown" with scenarios {
  set_time_limit(120s)
  with_tool(() => {
    new = add_converted_album()
    carry_without_switching()
    (meddling, operation) = (each(Meddling.all), each(1..=200))
    (result, was_staging) = sim.pause_at_file_operation(
      operation,
      1m,
      () => run_command(two_sizes),
      _ => {
        is_staging = not machine.files_in("lib/a").any((path, _) => path.ends_with("/m.p.ppm"))
        if is_staging {
          meddling.apply() catch e { panic("{e}") }
        }

        is_staging
      },
    )
    if operation == 200 { expect was_staging != true }  // So no operation was left out.

    expect result.exit_code == 0 and read_shown("a") == new and not has_staging("a")
    expect io.read("lib/a/originals/p.ppm") == gradient(2, 2)
  })
}
