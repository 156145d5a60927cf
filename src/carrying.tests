// These tests run the real main on a simulated machine.
import sim
import tasks
import server/scenarios { CommandResult, kill, main_host, power_loss, run_command, write_file }
import ./machine { Files, has_staging, is_drafting, run_beside_service }
import ./main
import ./model
import ./samples { gradient }
import ./style

// Each of these thumbnails takes a block, and 46 bytes for its name.
const one_size = "lib --size s=2x2"
const two_sizes = "lib --size s=2x2 --size m=1x1"
const carry_over = "{two_sizes} --carry-over"

fn with_tool(scene: fn()) { scenarios.run(main.main, autostart: false, scene) }

// `machine.files_in` would find a file under only one of its names.
fn read_shown(album: Str) -> Files {
  folder = io.Folder.open_to_read("lib/{album}/thumbnails")
  Map.of(folder.list_names(), name => (name, folder.read(name)))
}

// Adds an album, a, that shows a right s.p.ppm. Returns what it should show with both sizes.
fn add_converted_album() -> Files {
  write_file("lib/a/originals/p.ppm", gradient(2, 2))
  expect run_command(two_sizes).exit_code == 0
  new = read_shown("a")
  io.remove("lib/a/thumbnails/m.p.ppm")
  new
}

// Leaves a thumbnail as a run would that was killed once it had carried that over.
fn carry_without_switching(album: Str = "a", name: Str = "s.p.ppm") {
  io.make_folders("lib/{album}/.thumbnails.staged")
  file_details.make_hard_link(
    "lib/{album}/thumbnails/{name}",
    "lib/{album}/.thumbnails.staged/{name}",
  )
}

fn switched(counts: Str) -> CommandResult {
  CommandResult { stdout: "switched a: {counts}\n1 switched, 0 up to date, 0 kept\n" }
}

fn kept(reason: Str) -> CommandResult {
  CommandResult { exit_code: 1, stdout: "kept a: {reason}\n0 switched, 0 up to date, 1 kept\n" }
}

test "adding or dropping a size needs room for just the new files and the names" with scenarios {
  with_tool(() => {
    write_file("lib/a/originals/p.ppm", "P6\n2 2\n255\nabcdefghijkl")
    write_file("lib/a/originals/q.ppm", "P6\n2 2\n255\nmnopqrstuvwx")
    expect run_command("{one_size} --carry-over") == switched("2 made, 0 reused")
    expect run_command("{carry_over} --dry-run") == CommandResult {
      stdout: "thumbnails take 12380 bytes now\n"
        + "would switch a: it needs 12472 bytes of room, and frees 4188\n"
        + "dry run: 1 switched, 0 up to date, 0 kept\n",
    }

    expect run_command("{carry_over} --budget 24851")
      == kept("it needs 12472 bytes of room, and 12471 are left")
    expect run_command("{carry_over} --budget 24852")
      == switched("2 made, 0 reused, 2 carried over")
    with_option = read_shown("a")

    expect run_command("lib --size m=1x1 --carry-over --budget 20663")
      == kept("it needs 4188 bytes of room, and the library is 1 over its budget")
    expect run_command("lib --size m=1x1 --carry-over --budget 24852")
      == switched("0 made, 0 reused, 2 carried over")
    expect run_command(two_sizes) == switched("4 made, 0 reused")
    expect read_shown("a") == with_option
  })
}

test "the disk needs no more free space than the budget does" with scenarios {
  with_tool(() => {
    _ = add_converted_album()
    main_host().edit_disk(disk => { disk.free_bytes = 8283 })
    expect run_command(carry_over) == kept("it needs 8284 bytes of room, and 8283 are left")
    main_host().edit_disk(disk => { disk.free_bytes = 8284 })
    expect run_command(carry_over) == switched("1 made, 0 reused, 1 carried over")
  })
}

test "the space that a carried file still takes isn't given to another album" with scenarios {
  with_tool(() => {
    write_file("lib/c/originals/p.ppm", gradient(2, 2))
    _ = run_command(one_size)
    write_file("lib/c/thumbnails/m.p.ppm", "old")
    for path in ["b/originals/p.ppm", "a/originals/p.ppm", "a/originals/q.ppm"] {
      write_file("lib/{path}", gradient(2, 2))
    }

    expect run_command("{one_size} --carry-over --budget 16522") == CommandResult {
      exit_code: 1,
      stdout: "switched c: 0 made, 0 reused, 1 carried over\n"
        + "switched b: 1 made, 0 reused\n"
        + "kept a: it needs 12380 bytes of room, and 46 are left\n"
        + "2 switched, 0 up to date, 1 kept\n",
    }
  })
}

test "a stale or damaged thumbnail is made again, and a staged copy is reused" with scenarios {
  with_tool(() => {
    for name in ["moved", "right", "staged", "damaged"] {
      write_file("lib/a/originals/{name}.ppm", gradient(4, 2))
    }

    _ = run_command(one_size)
    right = io.read("lib/a/thumbnails/s.right.ppm")
    write_file("lib/a/focus.txt", "3 0 moved.ppm\n")
    write_file("lib/a/.thumbnails.staged/s.staged.ppm", right)
    write_file("lib/a/thumbnails/s.damaged.ppm", concat([right[..right.size - 1], "X"]))

    expect run_command("{one_size} --carry-over") == switched("2 made, 1 reused, 1 carried over")
    expect run_command(one_size).stdout == "0 switched, 1 up to date, 0 kept\n"
  })
}

test "a staged copy makes way if the album fits only by carrying the shown file" with scenarios {
  with_tool(() => {
    _ = add_converted_album()
    write_file("lib/a/.thumbnails.staged/s.p.ppm", io.read("lib/a/thumbnails/s.p.ppm"))
    (room, foretold, result) = each(
      (12_380, "4142 bytes of room, and frees 8238", switched("1 made, 1 reused")),
      (8284, "8284 bytes of room, and frees 4142", switched("1 made, 0 reused, 1 carried over")),
      (
        8283,
        "8284 bytes of room, and 8283",
        kept("it needs 8284 bytes of room, and 8283 are left"),
      ),
    )
    tight = "{carry_over} --budget {8238 + room}"
    expect run_command("{tight} --dry-run").stdout.contains(foretold)
    expect run_command(tight) == result
  })
}

// All that has to stay the same about a carried file.
fn identity_of(path: Path) -> (io.Stat?, Int, Int, Int) {
  details = file_details.metadata(path, false) else panic("it's there")
  (io.stat(path), details.mode, details.user, details.group)
}

test "a carried thumbnail is the very same file, and a new label is as private" with scenarios {
  with_tool(() => {
    _ = add_converted_album()
    if each(false, true) { carry_without_switching() }
    file_details.chown("lib/a/thumbnails/s.p.ppm", 1, 2)
    file_details.chmod("lib/a/thumbnails/s.p.ppm", 0o600)
    before = identity_of("lib/a/thumbnails/s.p.ppm")
    expect run_command(carry_over) == switched("1 made, 0 reused, 1 carried over")
    expect identity_of("lib/a/thumbnails/s.p.ppm") == before and not has_staging("a")
    expect identity_of("lib/a/thumbnails/m.p.ppm") is (_, 0o600, 1, 2)
  })
}

test "a file with a link elsewhere isn't carried, even if a killed run shared it" with scenarios {
  with_tool(() => {
    new = add_converted_album()
    if each(false, true) { carry_without_switching() }
    other = each<Path>("backup", "lib/a/originals/.upload", "lib/a/thumbnails/other")
    file_details.make_hard_link("lib/a/thumbnails/s.p.ppm", other)
    before = identity_of(other)
    expect run_command(carry_over) == switched("2 made, 0 reused")
    expect read_shown("a") == new and identity_of("lib/a/thumbnails/s.p.ppm") != before
  })
}

test "a symbolic link to a right thumbnail isn't carried" with scenarios {
  with_tool(() => {
    new = add_converted_album()
    io.rename("lib/a/thumbnails/s.p.ppm", "lib/a/thumbnails/target")
    file_details.make_symlink("target", "lib/a/thumbnails/s.p.ppm")
    expect run_command(carry_over) == switched("2 made, 0 reused") and read_shown("a") == new
  })
}

test "without the option, what a killed run carried is reused, and counted once" with scenarios {
  with_tool(() => {
    new = add_converted_album()
    carry_without_switching()
    if each(false, true) {
      file_details.make_hard_link("lib/a/thumbnails/s.p.ppm", "backup")
    }

    expect run_command("{two_sizes} --dry-run").stdout.starts_with(
      "thumbnails take 12380 bytes now\n"
        + "would switch a: it needs 4142 bytes of room, and frees 4142\n"
    )
    expect run_command("{two_sizes} --budget 16522") == switched("1 made, 1 reused")
    expect read_shown("a") == new and not has_staging("a")
  })
}

test "without the option, an album that loses what it carried needs room to make it"
    with scenarios {
  with_tool(() => {
    _ = add_converted_album()
    carry_without_switching()
    reason = "it needs 12380 bytes of room, and 8283 are left"
    expect run_command("{two_sizes} --budget 16521 --dry-run").stdout.contains(reason)
    expect run_command("{two_sizes} --budget 16521") == kept(reason) and not has_staging("a")
  })
}

type Meddling =
  | rewrite
  | rewrite_undated
  | replace
  | replace_with_original
  | replace_with_link
  | replace_with_folder
  | remove
  | rewrite_and_remove

// Does this to s.p.ppm, as the service might. None leaves a right thumbnail under that name.
fn Meddling.apply(self) {
  path: Path = "lib/a/thumbnails/s.p.ppm"
  before = file_details.metadata(path, false) else panic("it's there")
  if self is :rewrite | :rewrite_undated | :rewrite_and_remove {
    io.open_to_write(path).write_at(before.size - 1, "X")
  }

  if self is not :rewrite | :rewrite_undated { io.remove(path) }
  match self {
    :rewrite | :remove | :rewrite_and_remove => {}
    :rewrite_undated => file_details.set_times(path, before.modified, before.accessed)
    :replace => io.save(path, "X".repeat(before.size))
    :replace_with_original => file_details.make_hard_link("lib/a/originals/p.ppm", path)
    :replace_with_link => file_details.make_symlink("nowhere", path)
    :replace_with_folder => io.make_folders(path)
  }
}

test "whenever in the staging a carried thumbnail is spoiled, it isn't shown" with scenarios {
  set_time_limit(120s)
  with_tool(() => {
    new = add_converted_album()
    (command, is_begun) = each((carry_over, false), (carry_over, true), (two_sizes, true))
    if is_begun { carry_without_switching() }
    (meddling, operation) = (each(Meddling.all), each(1..=300))
    (result, was_staging) = sim.pause_at_file_operation(
      operation,
      1m,
      () => run_command(command),
      _ => {
        is_staging = not machine.files_in("lib/a").any((path, _) => path.ends_with("/m.p.ppm"))
        if is_staging {
          meddling.apply() catch e { panic("{e}") }
        }

        is_staging
      },
    )
    if operation == 300 { expect was_staging != true }  // So no operation was left out.

    expect result.exit_code == 0 and read_shown("a") == new and not has_staging("a")
    expect io.read("lib/a/originals/p.ppm") == gradient(2, 2)
  })
}

test "the last check notices a carried thumbnail that was spoiled since it was read"
    with scenarios {
  with_tool(() => {
    _ = add_converted_album()
    album = io.Folder.open_to_edit("lib/a")
    format = style.Format.read("s=2x2") else panic("it's valid")
    picture = pictures.read_all(album, [format])[0]
    found = Found {
      recipe: picture.recipes[0],
      source: picture.fingerprint(album),
      stat: album.stat("thumbnails/s.p.ppm") else panic("it's there"),
    }

    staging.prepare(album)
    found.carry(album)
    checked = found.check(album, false, none)
    _ = tasks.sleep(1s)
    each(Meddling.all).apply()
    expect found.check(album, false, checked) fails Changed {}
  })
}

// Gives an album the pictures 0 to 2, each with a right thumbnail in one size. Then it adds the
// other size, and calls `serve` with each picture's name as its thumbnail is drafted.
fn add_size_beside(serve: fn(Str)) -> CommandResult {
  var waiting: List<Text> = ["0", "1", "2"]
  for name in waiting { write_file("lib/a/originals/{name}", gradient(2, 2)) }
  _ = run_command(one_size)
  run_beside_service(carry_over, () => {
    if waiting.find_where(name => is_drafting("a", name)) is some(at) { serve(waiting.remove(at)) }
  })
}

type Touch = chmod | rewrite_alike | replace_alike | remove | link

test "new permissions are no change to a carried thumbnail, but anything else is" with scenarios {
  with_tool(() => {
    touch = each(Touch.all)
    path: Path = "lib/a/thumbnails/s.0"
    result = add_size_beside(drafted => if drafted == "2" {
      {
        match touch {
          :chmod => file_details.chmod(path, 0o600)
          :rewrite_alike => io.open_to_write(path).write_at(0, "P")
          :replace_alike => io.save(path, io.read(path))
          :remove => io.remove(path)
          :link => file_details.make_hard_link(path, "backup")
        }
      } catch e {
        panic("{e}")
      }
    })

    expect result == switched(match touch {
      :chmod => "3 made, 0 reused, 3 carried over"
      :rewrite_alike => "0 made, 3 reused, 3 carried over"
      :replace_alike | :remove => "0 made, 4 reused, 2 carried over"
      :link => "1 made, 3 reused, 2 carried over"
    })

    if touch is :chmod { expect identity_of(path).1 == 0o600 }
  })
}

test "an album whose carried thumbnails keep changing gets three tries" with scenarios {
  with_tool(() => {
    for i in 0..4 { write_file("lib/a/originals/{i}", gradient(2, 2)) }
    _ = run_command(one_size)
    write_file("lib/a/thumbnails/s.0", "old")

    // Each try has to make the one that was spoiled in the try before.
    changes = each(2, 3)
    var spoiled = 0
    result = run_beside_service("{one_size} --carry-over", () => {
      if spoiled < changes and is_drafting("a", "{spoiled}") {
        spoiled += 1
        io.open_to_write("lib/a/thumbnails/s.{spoiled}").write_at(0, "X") catch e { panic("{e}") }
      }
    })

    expect not has_staging("a")
      and result
        == if changes < 3 {
          switched("1 made, 2 reused, 1 carried over")
        } else {
          kept("it changed while it was being converted")
        }
  })
}

test "after a kill at any point, a carried file is intact, and the budget is still enough"
    with scenarios {
  set_time_limit(120s)
  with_tool(() => {
    new = add_converted_album()
    file_details.chmod("lib/a/thumbnails/s.p.ppm", 0o640)
    (before, identity) = (read_shown("a"), identity_of("lib/a/thumbnails/s.p.ppm"))
    tight = "{carry_over} --budget {8238 + 8284}"
    operation = each(1..=400)
    (_, killed) = sim.pause_at_file_operation(operation, 1m, () => run_command(tight), _ => kill())
    if operation == 400 { expect killed is none }  // So no operation was left out.

    expect read_shown("a") == before or read_shown("a") == new
    expect identity_of("lib/a/thumbnails/s.p.ppm") == identity
    usage = run_command("{two_sizes} --dry-run").stdout
    expect usage.words().get(2)?.to_int() is some(bytes) and bytes <= 8238 + 8284

    expected = if read_shown("a") == new {
      CommandResult { stdout: "0 switched, 1 up to date, 0 kept\n" }
    } else if io.exists("lib/a/.thumbnails.staged/m.p.ppm") {
      switched("0 made, 1 reused, 1 carried over")
    } else {
      switched("1 made, 0 reused, 1 carried over")
    }

    expect run_command(tight) == expected and read_shown("a") == new and not has_staging("a")
    expect identity_of("lib/a/thumbnails/s.p.ppm") == identity
  })
}

test "whatever fails while carrying over, an album is all old or all new" with scenarios {
  set_time_limit(120s)
  with_tool(() => {
    new = add_converted_album()
    file_details.chmod("lib/a/thumbnails/s.p.ppm", 0o640)
    io.sync_tree("lib")
    before = read_shown("a")

    first = simulate(() => run_command(carry_over))
    power_loss()
    expect read_shown("a") == new or (read_shown("a") == before and first.exit_code != 0)
    expect identity_of("lib/a/thumbnails/s.p.ppm").1 == 0o640
    expect run_command(carry_over).exit_code == 0 and read_shown("a") == new
  })
}

test "a carried thumbnail survives a power cut, though its writer didn't sync it" with scenarios {
  with_tool(() => {
    new = add_converted_album()
    path: Path = "lib/a/thumbnails/s.p.ppm"
    right = io.read(path)
    io.save(path, "")
    io.open_to_write(path).write_at(0, right)
    expect run_command(carry_over) == switched("1 made, 0 reused, 1 carried over")
    main_host().edit_disk(disk => disk.restart(each(0..4)))
    expect read_shown("a") == new
  })
}

test "an album that can't share its files is planned at the full cost" with scenarios {
  with_tool(() => {
    new = add_converted_album()
    main_host().edit_disk(disk => { disk.supports_links = false })
    expect run_command("{carry_over} --budget {8238 + 12_379}")
      == kept("it needs 12380 bytes of room, and 12379 are left")
    expect not has_staging("a")
    expect run_command("{carry_over} --budget {8238 + 12_380}") == switched("2 made, 0 reused")
    expect read_shown("a") == new
  })
}

test "an album that can't share more files reuses those that a killed run did" with scenarios {
  with_tool(() => {
    write_file("lib/a/originals/q.ppm", gradient(2, 2))
    new = add_converted_album()
    carry_without_switching()
    main_host().edit_disk(disk => { disk.supports_links = false })
    expect run_command(carry_over) == switched("3 made, 1 reused") and read_shown("a") == new
  })
}

test "a link that's refused spends no try" with scenarios {
  with_tool(() => {
    main_host().edit_disk(disk => { disk.supports_links = false })
    write_file("lib/a/originals/0", gradient(2, 2))
    _ = run_command(one_size)
    uploads = each(2, 3)
    var newest = 0
    result = run_beside_service(carry_over, () => {
      if newest < uploads and is_drafting("a", "{newest}") {
        newest += 1
        write_file("lib/a/originals/{newest}", gradient(2, 2))
      }
    })

    expect result
      == if uploads < 3 {
        switched("2 made, 4 reused")
      } else {
        kept("it changed while it was being converted")
      }
  })
}

test "however many albums are refused links, as many switch as without the option" with scenarios {
  set_time_limit(120s)
  with_tool(() => {
    main_host().edit_disk(disk => { disk.supports_links = false })
    for n, count in [2, 1, 3, 1, 2] {
      for i in 0..count { write_file("lib/{n}/originals/{i}.ppm", gradient(2, 2)) }
    }

    (first, second, files) = each((one_size, two_sizes, 9), (two_sizes, one_size, 18))
    _ = run_command(first)
    tight = "{second} --budget {5 * 4096 + files * 4142 + each(0..=14) * 4142}"
    foretold = run_command("{tight} --dry-run").stdout
    totals = run_command("{tight} --carry-over").stdout.lines().last() else panic("it printed them")
    expect foretold.ends_with("{totals}\n")
  })
}

test "an album that's refused a link doesn't lose its room to the next in the plan" with scenarios {
  with_tool(() => {
    _ = add_converted_album()
    write_file("lib/b/originals/p.ppm", gradient(2, 2))
    main_host().edit_disk(disk => { disk.supports_links = false })
    expect run_command("{carry_over} --budget {2 * 12_380}") == CommandResult {
      stdout: "switched a: 2 made, 0 reused\nswitched b: 2 made, 0 reused\n"
        + "2 switched, 0 up to date, 0 kept\n",
    }
  })
}

test "an album that's refused any of its links carries nothing" with scenarios {
  with_tool(() => {
    write_file("lib/a/originals/q.ppm", gradient(2, 2))
    new = add_converted_album()
    operation = each(1..=300)
    (result, was_linking) = sim.pause_at_file_operation(
      operation,
      1m,
      () => run_command(carry_over),
      _ => {
        main_host().edit_disk(disk => { disk.supports_links = false })
        {
          not io.exists("lib/a/.thumbnails.staged/m.q.ppm") and not read_shown("a").has("m.p.ppm")
        } catch e {
          panic("{e}")
        }
      },
    )
    if operation == 300 { expect was_linking != true }  // So no operation was left out.

    counts = if was_linking == true {
      "4 made, 0 reused"
    } else {
      "1 made, 0 reused, 3 carried over"
    }

    expect result == switched(counts) and read_shown("a") == new
  })
}

type Room = Int where -1 <= it <= 20  // This is in half blocks.

test "a run that carries files over agrees with a plain model of the library" (
  albums: [model.Album; 4],
  were_killed: [Bool; 4],
  room: Room,
) with scenarios {
  set_time_limit(120s)
  with_tool(() => {
    model.set_up(albums)
    for n, one in albums {
      if one.start is :half_right and were_killed[n] {
        carry_without_switching("{n}", "small.0.ppm")
      }
    }

    before = List.filled_by(albums.size, n => read_shown("{n}"))
    budget = model.shown_bytes(albums) + room * 2048
    most = model.most_that_can_switch(albums, budget, carries: true)
    up_to_date = albums.count(one => one.start is :up_to_date)
    totals = "{most} switched, {up_to_date} up to date, {albums.size - most - up_to_date} kept\n"

    command = "{model.command} --carry-over --budget {budget}"
    expect run_command("{command} --dry-run").stdout.ends_with(totals)
    result = run_command(command)
    expect result.stdout.ends_with(totals)
    for n, one in albums {
      if result.stdout.contains("switched {n}:") {
        expect one.is_all_new(read_shown("{n}"))
      } else {
        expect read_shown("{n}") == before[n]
      }

      expect not has_staging("{n}")
    }
  })
}
