// These tests run the real main on a simulated machine.
import file_details
import io
import sim
import server/scenarios {
  CommandResult, check_concurrent, kill, main_host, power_loss, remove_file, run_command,
  write_file,
}
import ./machine {
  add_album, files_in, has_staging, is_drafting, run_beside_service, shown, stage_without_switching,
}
import ./model
import ./samples { gradient }

const command = "lib --size small=2x2 --size wide=4x1"

fn with_tool(scene: fn()) { scenarios.run(main, autostart: false, scene) }

test "an album's old thumbnails are replaced by one of each size for each picture" with scenarios {
  with_tool(() => {
    add_album("trip", 2)
    write_file("lib/trip/focus.txt", "7 0 1.ppm\n")
    write_file("lib/trip/thumbnails/retired/0.ppm", "old")
    originals = files_in("lib/trip/originals")

    expect run_command(command) == CommandResult {
      stdout: "switched trip: 4 made, 0 reused\n1 switched, 0 up to date, 0 kept\n",
    }

    new = shown("trip")
    expect new.keys().sorted() == ["small.0.ppm", "small.1.ppm", "wide.0.ppm", "wide.1.ppm"]
    expect new.get("small.0.ppm")?.ends_with([3, 1, 0, 5, 1, 0, 3, 3, 0, 5, 3, 0]) == true
    expect new.get("small.1.ppm")?.ends_with([5, 1, 1, 7, 1, 1, 5, 3, 1, 7, 3, 1]) == true
    expect new.get("wide.1.ppm")?.ends_with([1, 1, 1, 3, 1, 1, 5, 1, 1, 7, 1, 1]) == true
    expect files_in("lib/trip/originals") == originals and not has_staging("trip")
  })
}

test "an album with an unreadable picture is kept, and the others go on" with scenarios {
  with_tool(() => {
    add_album("a", 2)
    add_album("b", 1)
    write_file("lib/a/originals/1.ppm", "P6 8 4 255\nshort")
    before = files_in("lib/a")

    result = run_command(command)
    expect result.exit_code == 1
    expect result.stdout.starts_with("kept a: can't read 1.ppm: some of its pixels are missing\n")
    expect files_in("lib/a") == before and shown("b").size == 2
  })
}

test "an album with thumbnails but no pictures is kept, and its space counts" with scenarios {
  with_tool(() => {
    write_file("lib/a/originals/.keep", "")
    write_file("lib/a/thumbnails/s.p.ppm", "old")
    write_file("lib/b/originals/p.ppm", gradient(2, 2))
    before = files_in("lib/a")

    expect run_command("lib --size s=2x2 --dry-run") == CommandResult {
      exit_code: 1,
      stdout: "would keep a: it has thumbnails but no pictures\n"
        + "thumbnails take 8238 bytes now\n"
        + "would switch b: it needs 8238 bytes of room, and frees 0\n"
        + "dry run: 1 switched, 0 up to date, 1 kept\n",
    }

    expect run_command("lib --size s=2x2 --budget 16475") == CommandResult {
      exit_code: 1,
      stdout: "kept a: it has thumbnails but no pictures\n"
        + "kept b: it needs 8238 bytes of room, and 8237 are left\n"
        + "0 switched, 0 up to date, 2 kept\n",
    }

    expect run_command("lib --size s=2x2 --budget 16476") == CommandResult {
      exit_code: 1,
      stdout: "kept a: it has thumbnails but no pictures\n"
        + "switched b: 1 made, 0 reused\n"
        + "1 switched, 0 up to date, 1 kept\n",
    }

    expect files_in("lib/a") == before
  })
}

type Leftover = nothing | empty_thumbnails | file | hidden_file | folder | link

test "an album with no pictures is kept just if anything is in thumbnails/" with scenarios {
  with_tool(() => {
    add_album("a", 0)
    if each(false, true) { write_file("lib/a/originals/.keep", "") }
    if each(false, true) { write_file("lib/a/.thumbnails.staged/small.0.ppm", "new") }
    leftover = each(Leftover.all)
    if leftover is not :nothing { io.make_folders("lib/a/thumbnails") }
    match leftover {
      :nothing | :empty_thumbnails => {}
      :file => write_file("lib/a/thumbnails/x", "")
      :hidden_file => write_file("lib/a/thumbnails/.x", "old")
      :folder => io.make_folders("lib/a/thumbnails/x")
      :link => file_details.make_symlink("nowhere", "lib/a/thumbnails/x")
    }

    (line, entries) = match leftover {
      :nothing => ("switched a: 0 made, 0 reused\n1 switched, 0 up to date, 0 kept\n", 0)
      :empty_thumbnails => ("0 switched, 1 up to date, 0 kept\n", 0)
      else => ("kept a: it has thumbnails but no pictures\n", 1)
    }

    expect run_command(command).stdout.starts_with(line)
    expect io.list_names("lib/a/thumbnails").size == entries and not has_staging("a")
  })
}

test "whenever an album is left with no pictures, it still shows thumbnails" with scenarios {
  set_time_limit(120s)
  with_tool(() => {
    add_album("a", 1)
    before = shown("a")
    operation = each(1..=250)
    (_, removed) = sim.pause_at_file_operation(
      operation,
      1m,
      () => run_command(command),
      _ => remove_file("lib/a/originals/0.ppm"),
    )
    if operation == 250 { expect removed is none }  // So no operation was left out.

    expect shown("a") == before or shown("a").keys().sorted() == ["small.0.ppm", "wide.0.ppm"]
  })
}

test "a disk that can't swap two folders keeps the old thumbnails" with scenarios {
  with_tool(() => {
    add_album("a", 1)
    before = files_in("lib")
    main_host().edit_disk(disk => { disk.supports_swaps = false })
    expect run_command(command).exit_code == 1
    expect files_in("lib") == before and not has_staging("a")
  })
}

test "a link to the originals doesn't lead to their removal" with scenarios {
  with_tool(() => {
    write_file("lib/a/originals/0.ppm", "P6 1 1 255\nrgb")
    file_details.make_symlink(
      "originals",
      each<Path>("lib/a/thumbnails", "lib/a/.thumbnails.staged"),
    )
    _ = run_command(command)
    expect files_in("lib/a/originals") == Map.of_pairs([("0.ppm", copy "P6 1 1 255\nrgb".bytes)])
  })
}

test "a thumbnail may have the longest name that the disk allows" with scenarios {
  with_tool(() => {
    name = "x".repeat(255 - "small.".size)
    write_file("lib/a/originals/{name}", gradient(8, 4))
    expect run_command(command).stdout.starts_with("switched a") and shown("a").has("small.{name}")
  })
}

test "an album switches just if its thumbnails' own names fit" with scenarios {
  with_tool(() => {
    label = "s".repeat(each(1, 2, 100, 240))
    name_bytes = each(250..=256)
    stem = each("x", "é", ". ").repeat(2)

    // The names differ only in their last byte.
    for ending in ["1", "2"] {
      padding = "x".repeat(name_bytes - label.size - stem.size - 3)
      write_file("lib/a/originals/p{stem}{padding}{ending}", gradient(8, 4))
    }

    _ = run_command("lib --size {label}=1x1")
    expect shown("a").size == (if name_bytes <= 255 { 2 } else { 0 }) and not has_staging("a")
  })
}

test "a run that can't start exits with 2" with scenarios {
  with_tool(() => {
    expect run_command(command)
      == CommandResult { exit_code: 2, stderr: "rethumb: \"lib\": no such file or folder\n" }

    add_album("a", 1)
    expect run_command("lib").exit_code == 2
    expect run_command("lib --size 2x2").stderr.contains("LABEL=WIDTHxHEIGHT")
    expect run_command("lib --size a=1x1 --size a=2x2").stderr.contains("different labels")
    expect run_command("{command} --budget {each("-1", "lots", "99999P")}").exit_code == 2
  })
}

test "a second run leaves an album alone until its pictures or crops change" with scenarios {
  with_tool(() => {
    add_album("a", 2)
    _ = run_command(command)
    expect run_command(command) == CommandResult { stdout: "0 switched, 1 up to date, 0 kept\n" }

    match each(0..4) {
      0 => write_file("lib/a/originals/0.ppm", gradient(8, 4, 99))
      1 => write_file("lib/a/originals/2.ppm", gradient(8, 4))
      2 => write_file("lib/a/focus.txt", "0 0 1.ppm")
      else => write_file("lib/a/thumbnails/small.deleted.ppm", "old")
    }

    expect run_command(command).stdout.starts_with("switched a")
  })
}

test "staged thumbnails are reused only if they're whole and still right" with scenarios {
  with_tool(() => {
    add_album("a", 4)
    stage_without_switching("a", command)
    write_file("lib/a/originals/0.ppm", gradient(8, 4, 99))  // Only its pixels differ.
    write_file("lib/a/focus.txt", "0 2 1.ppm")  // This moves the small crop, but not the wide one.
    write_file("lib/a/originals/2.ppm", gradient(8, 4, 2))  // This is the same picture again.
    write_file("lib/a/.thumbnails.staged/wide.3.ppm", "P6\n")
    write_file("lib/a/.thumbnails.staged/.3.ppm", "P6\n")
    write_file("lib/a/.thumbnails.staged/retired.3.ppm", "P6\n")

    // The same album, converted from nothing, shows what's right.
    for name, contents in files_in("lib/a/originals") {
      write_file("lib/b/originals/{name}", contents)
    }

    write_file("lib/b/focus.txt", "0 2 1.ppm")

    expect run_command(command).stdout.contains("switched a: 4 made, 4 reused\n")
    expect shown("a") == shown("b") and shown("a").size == 8
  })
}

// Adds an album, and returns the thumbnails that an undisturbed run gives its twin.
fn add_album_to_disturb(name: Str, picture_count: Int) -> machine.Files {
  add_album("twin", picture_count)
  expect run_command(command).exit_code == 0
  new = shown("twin")
  io.remove_tree("lib/twin")
  add_album(name, picture_count)
  new
}

test "whatever fails, an album is all old or all new, and the next run finishes" with scenarios {
  set_time_limit(120s)
  with_tool(() => {
    new = add_album_to_disturb("a", 2)
    before = shown("a")
    originals = files_in("lib/a/originals")

    first = simulate(() => run_command(command))
    expect shown("a") == new or (shown("a") == before and first.exit_code != 0)
    if first.stdout.contains("kept a") { expect shown("a") == before }

    expect run_command(command).exit_code == 0
    power_loss()
    expect shown("a") == new and not has_staging("a")
    expect files_in("lib/a/originals") == originals
  })
}

test "whatever fails, an album that had no thumbnails gets all of them or none" with scenarios {
  set_time_limit(120s)
  with_tool(() => {
    new = add_album_to_disturb("a", 1)
    io.remove_tree("lib/a/thumbnails")

    first = simulate(() => run_command(command))
    power_loss()
    expect shown("a") == new or (shown("a").is_empty() and first.exit_code != 0)
  })
}

test "a run that follows a kill can itself fail anywhere" with scenarios {
  set_time_limit(120s)
  with_tool(() => {
    new = add_album_to_disturb("a", 1)
    before = shown("a")

    // It's killed between its switch and the sync that would have made that durable.
    stage_without_switching("a", command)
    expect io.swap("lib/a/.thumbnails.staged", "lib/a/thumbnails", durable: false)

    _ = simulate(() => run_command(command))
    power_loss()
    expect shown("a") == new or shown("a") == before
  })
}

test "after a kill at any point, all that was finished is reused" with scenarios {
  set_time_limit(120s)
  with_tool(() => {
    new = add_album_to_disturb("a", 2)
    before = shown("a")
    operation = each(1..=300)
    (_, killed) =
      sim.pause_at_file_operation(operation, 1m, () => run_command(command), _ => kill())
    if operation == 300 { expect killed is none }  // So no operation was left out.

    expect shown("a") == new or shown("a") == before
    finished = files_in("lib/a/.thumbnails.staged").count((name, _) => new.has(name))
    expected = if shown("a") == new {
      "0 switched, 1 up to date"
    } else {
      "switched a: {4 - finished} made, {finished} reused"
    }

    expect run_command(command).stdout.starts_with(expected)
    expect shown("a") == new and not has_staging("a")
  })
}

// Converts an album, a, with one picture, and calls `meddle` as its last thumbnail is being staged.
fn run_with_meddling(meddle: concurrent fn()) -> CommandResult {
  for operation in 1..1000 {
    io.remove_tree("lib")
    add_album("a", 1)
    write_file("lib/a/focus.txt", "0 0 0.ppm")
    (result, meddled) = sim.pause_at_file_operation(
      operation,
      1m,
      () => run_command(command),
      _ => {
        staged = files_in("lib/a/.thumbnails.staged")
        is_due = staged.has("small.0.ppm") and staged.has(".0.ppm")
        if is_due { meddle() }
        is_due
      },
    )

    expect meddled is not none
    if meddled == true { return result }
  }

  panic("the last thumbnail was never staged")
}

test "a picture that arrives during staging doesn't lose its thumbnail" with scenarios {
  with_tool(() => {
    result = run_with_meddling(() => {
      write_file("lib/a/originals/new.ppm", gradient(8, 4))
      write_file("lib/a/thumbnails/small.new.ppm", "old")
    })

    expect result.stdout.starts_with("switched a: 2 made, 2 reused")
    expect shown("a").keys().sorted()
      == ["small.0.ppm", "small.new.ppm", "wide.0.ppm", "wide.new.ppm"]
  })
}

type Meddling = move_focus | drop_focus | replace_picture | rename_picture | drop_picture

test "thumbnails that go stale during staging aren't shown" with scenarios {
  set_time_limit(120s)
  with_tool(() => {
    meddling = each(Meddling.all)
    result = run_with_meddling(() => match meddling {
      :move_focus => write_file("lib/a/focus.txt", "7 3 0.ppm")
      :drop_focus => remove_file("lib/a/focus.txt")
      :replace_picture => write_file("lib/a/originals/0.ppm", gradient(8, 4, 99))
      :rename_picture => {
        remove_file("lib/a/originals/0.ppm")
        write_file("lib/a/originals/1.ppm", gradient(8, 4))
        write_file("lib/a/focus.txt", "0 0 1.ppm")
      }
      :drop_picture => {
        remove_file("lib/a/originals/0.ppm")
        remove_file("lib/a/focus.txt")
      }
    })

    expect result.stdout.starts_with(match meddling {
      :drop_picture => "kept a: it has thumbnails but no pictures"
      else => "switched a: 2 made, 0 reused"
    })

    expect not has_staging("a")
    if meddling is :drop_picture {
      expect shown("a") == Map.of_pairs([("small.0.ppm", copy "ooo".bytes)])
    } else {
      expect run_command(command).stdout == "0 switched, 1 up to date, 0 kept\n"
    }
  })
}

// Rewrites a file and puts its time back, as an editor that preserves dates does.
fn overwrite_in_place(path: Path, contents: [u8]) {
  before = file_details.metadata(path, false) else panic("it's there")
  io.open_to_write(path).write_at(0, contents)
  file_details.set_times(path, before.modified, before.accessed)
}

test "a picture that's retouched during staging is noticed, though its time is kept"
    with scenarios {
  with_tool(() => {
    result = run_with_meddling(() => {
      overwrite_in_place("lib/a/originals/0.ppm", gradient(8, 4, 99)) catch e { panic("{e}") }
    })

    expect result.stdout.starts_with("switched a: 2 made, 0 reused")
    expect shown("a").all((_, thumbnail) => thumbnail.ends_with([99]))
  })
}

test "whenever in the staging a source is rewritten, no stale thumbnail is shown" with scenarios {
  set_time_limit(120s)
  with_tool(() => {
    add_album("a", 1)
    write_file("lib/a/focus.txt", "0 0 0.ppm")
    before = shown("a")
    if each(false, true) {
      stage_without_switching("a", command)
      remove_file("lib/a/.thumbnails.staged/wide.0.ppm")
    }

    is_picture = each(false, true)
    operation = each(1..=200)
    (_, was_staging) = sim.pause_at_file_operation(
      operation,
      1m,
      () => run_command(command),
      _ => {
        if shown("a") != before or files_in("lib/a/.thumbnails.staged").has("wide.0.ppm") {
          return false
        }

        {
          if is_picture {
            overwrite_in_place("lib/a/originals/0.ppm", gradient(8, 4, 99))
          } else {
            overwrite_in_place("lib/a/focus.txt", "7 3 0.ppm")
          }
        } catch e {
          panic("{e}")
        }

        true
      },
    )

    if operation == 200 { expect was_staging != true }  // So no operation was left out.
    if was_staging == true and shown("a") != before {
      expect run_command("{command} --dry-run").stdout.ends_with("1 up to date, 0 kept\n")
    }
  })
}

test "an album that's made private during staging stays private" with scenarios {
  with_tool(() => {
    result = run_with_meddling(() => file_details.chmod("lib/a/thumbnails", 0o700) catch e {
      panic("{e}")
    })

    expect result.stdout.starts_with("switched a")
    expect file_details.metadata("lib/a/thumbnails", false)?.mode == 0o700
  })
}

test "a thumbnail that's made private after a kill is reused, and stays private" with scenarios {
  with_tool(() => {
    add_album("a", 1)
    stage_without_switching("a", command)
    file_details.chmod("lib/a/thumbnails/small.0.ppm", 0o600)
    expect run_command(command).stdout.starts_with("switched a: 0 made, 2 reused")
    expect file_details.metadata("lib/a/thumbnails/small.0.ppm", false)?.mode == 0o600
  })
}

test "a folder that gives its group to new files still does" with scenarios {
  with_tool(() => {
    add_album("a", 1)
    file_details.chmod("lib/a/thumbnails", 0o2770)
    expect run_command(command).stdout.starts_with("switched a")
    expect file_details.metadata("lib/a/thumbnails", false)?.mode == 0o2770
  })
}

type Mode = Int where 0 <= it <= 0o7777
type Id = Int where 0 <= it <= 2
type Operation = Int where 1 <= it <= 250  // A run that converts one small album has no more.

// The tests' user has to be able to work on what it owns, so the owner gets every right.
data Access { mode: Mode, user: Id, group: Id }

fn Access.give_to(self, path: Path) {
  file_details.chown(path, @user, @group)
  file_details.chmod(path, @mode | 0o700)
}

fn Access.is_that_of(self, path: Path) -> Bool {
  file_details.metadata(path, false) is some(found)
    and (found.mode, found.user, found.group) == (@mode | 0o700, @user, @group)
}

test "a switch changes nobody's access, whenever in the staging it was set" (
  folder: Access,
  file: Access,
  operation: Operation,
  is_killed: Bool,
) with scenarios {
  set_time_limit(120s)
  with_tool(() => {
    add_album("a", 1)
    before = shown("a")
    (_, was_set) = sim.pause_at_file_operation(
      operation,
      1m,
      () => run_command(command),
      _ => {
        is_staging =
          shown("a") == before and not files_in("lib/a/.thumbnails.staged").has("wide.0.ppm")
        if is_killed { kill() } else if not is_staging { return false }
        folder.give_to("lib/a/thumbnails") catch e { panic("{e}") }
        file.give_to("lib/a/thumbnails/small.0.ppm") catch e { panic("{e}") }
        true
      },
    )

    if was_set != true { return }

    // In a folder like /tmp, a stranger's file may have been planted, so std won't replace it.
    is_refused = folder.mode & 0o1002 == 0o1002
      and file.user != 0
      and file.user != folder.user
      and shown("a") == before
      and not files_in("lib/a/.thumbnails.staged").has("small.0.ppm")
    expect run_command(command).exit_code == if is_refused { 1 } else { 0 }
    expect folder.is_that_of("lib/a/thumbnails") and file.is_that_of("lib/a/thumbnails/small.0.ppm")
  })
}

test "what's staged loses any special bit that the old files don't all have" with scenarios {
  with_tool(() => {
    add_album("a", 1)
    stage_without_switching("a", command)
    earlier = Access { mode: each(0..8) * 0o1000, user: 0, group: 0 }
    now = Access { ..earlier, mode: each(0..8) * 0o1000 }
    names = ["small.0.ppm", "wide.0.ppm"]
    earlier.give_to("lib/a/.thumbnails.staged")
    for name in names { earlier.give_to("lib/a/.thumbnails.staged/{name}") }
    now.give_to("lib/a/thumbnails")
    now.give_to("lib/a/thumbnails/small.0.ppm")

    expect run_command(command).stdout.starts_with("switched a: 0 made, 2 reused")
    expect now.is_that_of("lib/a/thumbnails")
    for name in names { expect now.is_that_of("lib/a/thumbnails/{name}") }
  })
}

test "a stranger's thumbnail in a folder like /tmp keeps its album" with scenarios {
  with_tool(() => {
    add_album("a", 1)
    file_details.chmod("lib/a/thumbnails", 0o1777)
    file_details.chown("lib/a/thumbnails/small.0.ppm", 1, none)
    before = files_in("lib")
    expect run_command(command).stdout.starts_with("kept a") and files_in("lib") == before
  })
}

test "a user who can't keep a thumbnail's group switches only if that locks nobody out"
    with scenarios {
  with_tool(() => {
    add_album("a", 1)
    (mode, outcome) = each((0o644, "switched a"), (0o640, "kept a"))
    file_details.chown("lib/a/thumbnails/small.0.ppm", 1, 1)
    file_details.chmod("lib/a/thumbnails/small.0.ppm", mode)
    file_details.chown("lib/a/thumbnails", 2, 2)
    main_host().edit_disk(disk => {
      disk.user = 2
      disk.group = 2
    })

    expect run_command(command).stdout.starts_with(outcome)
    expect file_details.metadata("lib/a/thumbnails/small.0.ppm", false)?.mode == mode
  })
}

test "a power cut doesn't make a reused thumbnail public again" with scenarios {
  set_time_limit(120s)
  with_tool(() => {
    add_album("a", 1)
    stage_without_switching("a", command)
    private = Access { mode: 0o700, user: 0, group: 0 }
    private.give_to("lib/a/thumbnails/small.0.ppm")
    io.sync_tree("lib")

    _ = simulate(() => run_command(command))
    power_loss()
    expect private.is_that_of("lib/a/thumbnails/small.0.ppm")
  })
}

test "permissions that a killed run set are durable once the next has switched" with scenarios {
  set_time_limit(120s)
  with_tool(() => {
    add_album("a", 1)
    stage_without_switching("a", command)
    private = Access { mode: 0o700, user: 0, group: 0 }
    private.give_to("lib/a/thumbnails/small.0.ppm")
    io.sync_tree("lib")

    operation = each(1..=250)
    (_, killed) =
      sim.pause_at_file_operation(operation, 1m, () => run_command(command), _ => kill())
    if operation == 250 { expect killed is none }  // So no operation was left out.

    expect run_command(command).exit_code == 0
    main_host().edit_disk(disk => disk.restart(each(0..4)))
    expect private.is_that_of("lib/a/thumbnails/small.0.ppm")
  })
}

test "a private picture stays private under a new label" with scenarios {
  with_tool(() => {
    add_album("a", 1)
    file_details.chown("lib/a/thumbnails/small.0.ppm", 1, 1)
    file_details.chmod("lib/a/thumbnails/small.0.ppm", 0o600)
    expect run_command("lib --size card=2x2").exit_code == 0
    card = file_details.metadata("lib/a/thumbnails/card.0.ppm", false) else panic("it's there")
    expect (card.mode, card.user, card.group) == (0o600, 1, 1)
  })
}

fn add_old_thumbnail(name: Str, access: Access) {
  write_file("lib/a/thumbnails/{name}", "old")
  access.give_to("lib/a/thumbnails/{name}") catch e { panic("{e}") }
}

test "a new label gets what all its picture's old thumbnails allow when the staging ends" (
  first: Access,
  second_mode: Mode,
  other_picture: Access,
  operation: Operation,
  is_killed: Bool,
) with scenarios {
  set_time_limit(120s)
  with_tool(() => {
    add_album("a", 1)
    before = shown("a")
    (_, was_set) = sim.pause_at_file_operation(
      operation,
      1m,
      () => run_command(command),
      _ => {
        if shown("a") != before { return false }
        is_staged = files_in("lib/a/.thumbnails.staged").has("wide.0.ppm")
        if is_killed { kill() } else if is_staged { return false }
        add_old_thumbnail("small.0.ppm", first)
        add_old_thumbnail("Big-2_x.0.ppm", Access { ..first, mode: second_mode })
        for name in ["s.x.0.ppm", "s+.0.ppm", ".0.ppm", "0.ppm", "s.0.ppm.bak"] {
          add_old_thumbnail(name, other_picture)
        }

        true
      },
    )

    if was_set != true { return }
    if is_killed { expect run_command(command).exit_code == 0 }
    common = Access { ..first, mode: first.mode & second_mode }
    expect common.is_that_of("lib/a/thumbnails/wide.0.ppm")
    expect first.is_that_of("lib/a/thumbnails/small.0.ppm")
  })
}

// This goes for staged files and drafts too, since others can open those.
fn is_every_thumbnail_private() -> Bool {
  album = io.Folder.open_to_read("lib/a")
  files_in("lib/a").all((path, _) => {
    path.starts_with("originals/")
      or (file_details.metadata_in(album, path) is some(found) and found.mode & 0o077 == 0)
  })
}

test "a private picture is private at every moment, with an old or a new label" with scenarios {
  set_time_limit(120s)
  with_tool(() => {
    add_album("a", 1)
    add_old_thumbnail("small.0.ppm", Access { mode: 0o700, user: 1, group: 1 })
    add_old_thumbnail("big.0.ppm", Access { mode: 0o700, user: each(1, 2), group: 1 })
    operation = each(1..=250)
    (_, killed) =
      sim.pause_at_file_operation(operation, 1m, () => run_command(command), _ => kill())
    if operation == 250 { expect killed is none }  // So no operation was left out.

    expect is_every_thumbnail_private()
  })
}

test "whatever fails, a private picture stays private under a new label" with scenarios {
  set_time_limit(120s)
  with_tool(() => {
    add_album("a", 1)
    add_old_thumbnail("small.0.ppm", Access { mode: 0o700, user: 1, group: 1 })
    io.sync_tree("lib")

    _ = simulate(() => run_command("lib --size card=2x2"))
    power_loss()
    expect is_every_thumbnail_private()
  })
}

test "old thumbnails with different owners or groups keep an album just for a new label"
    with scenarios {
  with_tool(() => {
    add_album("a", 1)
    (user, group) = each((1, 0), (0, 1))
    add_old_thumbnail(each("big.0.ppm", "tiny.0.ppm"), Access { mode: 0o644, user, group })
    before = files_in("lib")
    expect run_command(command) == CommandResult {
      exit_code: 1,
      stdout: "kept a: the old thumbnails of 0.ppm have different permissions\n"
        + "0 switched, 0 up to date, 1 kept\n",
    }

    expect files_in("lib") == before and not has_staging("a")
    expect run_command("lib --size small=2x2").exit_code == 0
  })
}

test "a link or a folder is no old thumbnail, even if it has the new label" with scenarios {
  with_tool(() => {
    add_album("a", 2)
    private = Access { mode: 0o700, user: 1, group: 1 }
    add_old_thumbnail("small.0.ppm", private)
    remove_file("lib/a/thumbnails/small.1.ppm")
    (label, is_link) = (each("wide", "other"), each(false, true))
    for i in 0..2 {
      path: Path = "lib/a/thumbnails/{label}.{i}.ppm"
      if is_link { file_details.make_symlink("small.0.ppm", path) } else { io.make_folders(path) }
    }

    expect run_command(command).exit_code == 0
    expect private.is_that_of("lib/a/thumbnails/wide.0.ppm")
    expect file_details.metadata("lib/a/thumbnails/wide.1.ppm", false)?.mode == 0o644
  })
}

test "a new label needs the old group just if the bits that it gets single that out"
    with scenarios {
  with_tool(() => {
    add_album("a", 1)
    modes = [each(0o644, 0o660, 0o600), each(0o644, 0o660, 0o600)]
    for i, name in ["small.0.ppm", "tiny.0.ppm"] {
      add_old_thumbnail(name, Access { mode: modes[i], user: 1, group: 1 })
    }

    file_details.chown("lib/a/thumbnails", 2, 2)
    main_host().edit_disk(disk => {
      disk.user = 2
      disk.group = 2
    })

    needs_group = modes.has(0o660) and not modes.has(0o600)
    expect run_command("lib --size card=2x2").stdout
      .starts_with(if needs_group { "kept a" } else { "switched a" })
  })
}

test "an album isn't switched if another program changed what was staged" with scenarios {
  set_time_limit(120s)
  with_tool(() => {
    (removes, adds) = each((true, false), (false, true), (true, true))
    result = run_with_meddling(() => {
      if removes { remove_file("lib/a/.thumbnails.staged/small.0.ppm") }
      if adds { write_file("lib/a/.thumbnails.staged/small.9.ppm", "old") }
    })

    expect result.stdout.starts_with("kept a: its staging folder doesn't hold exactly")
    expect shown("a") == Map.of_pairs([("small.0.ppm", copy "ooo".bytes)]) and not has_staging("a")
  })
}

test "an album isn't switched if the disk takes two thumbnails' names to be one" with scenarios {
  with_tool(() => {
    main_host().edit_disk(disk => { disk.ignores_case = true })
    add_album("a", 1)
    before = files_in("lib")
    expect run_command("lib --size s=1x1 --size S=2x2").stdout
      .starts_with("kept a: its staging folder doesn't hold exactly")
    expect files_in("lib") == before
  })
}

test "two runs at once act as if one ran after the other" with scenarios {
  set_time_limit(120s)
  with_tool(() => {
    add_album("a", 1)
    check_concurrent(command, "lib --size other=1x1", busy: ["another run"])
  })
}

// An album with one picture takes 12,394 bytes in the new style: a block for its folder and for
// each of two files, and 106 for their names. These two take 106,712 now.
fn add_shrinking_albums() {
  add_album("large", 3, old_bytes: 20_000)  // This needs 28,990, and frees 65,698.
  add_album("small", 1, old_bytes: 36_864)  // This needs 12,394, and frees 41,014.
}

test "the album that frees space goes first, and one byte less stops both" with scenarios {
  with_tool(() => {
    add_shrinking_albums()
    before = files_in("lib")
    expect run_command("{command} --budget {106_712 + 12_394 - 1}") == CommandResult {
      exit_code: 1,
      stdout: "kept large: it needs 28990 bytes of room, and 12393 are left\n"
        + "kept small: it needs 12394 bytes of room, and 12393 are left\n"
        + "0 switched, 0 up to date, 2 kept\n",
    }

    expect run_command("{command} --budget 100K").stdout.contains("is 4312 over its budget")
    expect files_in("lib") == before

    expect run_command("{command} --budget {106_712 + 12_394}") == CommandResult {
      stdout: "switched small: 2 made, 0 reused\nswitched large: 6 made, 0 reused\n"
        + "2 switched, 0 up to date, 0 kept\n",
    }
  })
}

test "the disk's free space is a limit too" with scenarios {
  with_tool(() => {
    add_shrinking_albums()
    main_host().edit_disk(disk => { disk.free_bytes = 12_000 })
    expect run_command("{command} --budget 1G").stdout
      .ends_with("0 switched, 0 up to date, 2 kept\n")
    main_host().edit_disk(disk => { disk.free_bytes = 13_000 })
    expect run_command(command).stdout.starts_with("switched small")
    expect shown("large").size == 6
  })
}

test "space that a failed album was to free isn't spent" with scenarios {
  with_tool(() => {
    add_shrinking_albums()
    main_host().edit_disk(disk => { disk.denied = ["lib/small/.thumbnails.staged/wide.0.ppm"] })
    before = files_in("lib")
    result = run_command("{command} --budget {106_712 + 12_394}")
    expect result.stdout.contains("access is denied\nkept large: it needs 28990 bytes of room")
    expect files_in("lib") == before and not has_staging("small")
  })
}

test "the thumbnails of an album that's kept still count toward the budget" with scenarios {
  with_tool(() => {
    add_shrinking_albums()
    match each(0..3) {
      0 => write_file("lib/large/originals/1.ppm", "JFIF")
      1 => write_file("lib/large/focus.txt", "8 0 1.ppm")
      else => io.remove_tree("lib/large/originals")
    }

    before = files_in("lib")
    expect run_command("{command} --budget {106_712 + 12_394 - 1}{each("", " --dry-run")}").stdout
      .contains("small: it needs 12394 bytes of room, and 12393 are left\n")
    expect files_in("lib") == before
    expect run_command("{command} --budget {106_712 + 12_394}").stdout.contains("switched small")
  })
}

test "the thumbnails of an album that's up to date count toward the budget" with scenarios {
  with_tool(() => {
    add_album("done", 1)
    expect run_command(command).exit_code == 0
    add_shrinking_albums()
    expect run_command("{command} --budget {12_394 + 106_712 + 12_394 - 1}").stdout
      .ends_with("and 12393 are left\n0 switched, 1 up to date, 2 kept\n")
  })
}

test "old thumbnails that couldn't be removed count beside the new ones" with scenarios {
  with_tool(() => {
    add_shrinking_albums()
    io.rename("lib/small/thumbnails/small.0.ppm", "lib/small/thumbnails/stuck.0.ppm")
    main_host().edit_disk(disk => { disk.denied = ["lib/small/.thumbnails.staged/stuck.0.ppm"] })
    before = shown("large")

    result = run_command("{command} --budget {106_712 + 12_394 + 28_990 - 1}")
    expect result.stdout
      == "switched small: 2 made, 0 reused\n"
        + "kept large: it needs 28990 bytes of room, and 28989 are left\n"
        + "1 switched, 0 up to date, 1 kept\n"
    expect result.stderr.starts_with("rethumb: couldn't clean up in small: ")
    expect shown("large") == before
  })
}

test "a clean-up that fails exits with 1, and the next run finishes it" with scenarios {
  with_tool(() => {
    add_album("a", 1)
    write_file("lib/a/thumbnails/stuck", "old")
    main_host().edit_disk(disk => { disk.denied = ["lib/a/.thumbnails.staged/stuck"] })
    result = run_command(command)
    expect result.stdout.ends_with("1 switched, 0 up to date, 0 kept\n") and result.exit_code == 1

    main_host().edit_disk(disk => { disk.denied = [] })
    expect run_command(command) == CommandResult { stdout: "0 switched, 1 up to date, 0 kept\n" }
    expect not has_staging("a")
  })
}

test "an album that can't be measured leaves no room in a budget" with scenarios {
  with_tool(() => {
    add_shrinking_albums()
    denied = each("", "thumbnails", "thumbnails/small.0.ppm", ".thumbnails.staged/stuck")
    if denied.ends_with("stuck") { write_file("lib/large/{denied}", "old") }
    before = files_in("lib")
    if denied.is_empty() {
      file_details.chmod("lib/large", 0)
    } else {
      main_host().edit_disk(disk => { disk.denied = ["lib/large/{denied}"] })
    }

    reason = "small: it needs 12394 bytes of room, and an album that couldn't be measured may be "
      + "taking the rest of the budget\n"
    expect run_command("{command} --budget 110000 --dry-run").stdout
      .ends_with("would keep {reason}dry run: 0 switched, 0 up to date, 2 kept\n")
    result = run_command("{command} --budget 110000")
    expect result.stdout.starts_with("kept large: ") and result.exit_code == 1
    expect result.stdout.ends_with("denied\nkept {reason}0 switched, 0 up to date, 2 kept\n")
    expect files_in("lib") == before

    // With no budget, the disk's free space already allows for it.
    expect run_command(command).stdout.ends_with("1 switched, 0 up to date, 1 kept\n")
  })
}

test "a lost+found that can't be opened doesn't hold up a budget" with scenarios {
  with_tool(() => {
    add_album("a", 1)
    file_details.make_folder("lib/lost+found", 0)
    expect run_command("{command} --budget 1G") == CommandResult {
      stdout: "switched a: 2 made, 0 reused\n1 switched, 0 up to date, 0 kept\n",
    }
  })
}

test "lost+found isn't counted, reported or changed, whatever it holds" with scenarios {
  with_tool(() => {
    write_file("lib/a/originals/p.ppm", gradient(2, 2))
    if each(false, true) {
      file_details.make_symlink("a", "lib/lost+found")
    } else {
      io.make_folders("lib/lost+found")
      for path in ["12", "originals/p.ppm", "thumbnails/s.p.ppm", ".thumbnails.staged/s.p.ppm"] {
        if each(false, true) { write_file("lib/lost+found/{path}", gradient(2, 2)) }
      }
    }

    before = files_in("lib/lost+found")
    expect run_command("lib --size s=2x2 --budget 8238") == CommandResult {
      stdout: "switched a: 1 made, 0 reused\n1 switched, 0 up to date, 0 kept\n",
    }

    expect run_command("lib --size s=2x2 --dry-run") == CommandResult {
      stdout: "thumbnails take 8238 bytes now\ndry run: 0 switched, 1 up to date, 0 kept\n",
    }

    expect files_in("lib/lost+found") == before
  })
}

test "only the exact name lost+found, directly in the library, is left out" with scenarios {
  with_tool(() => {
    name = each("lost+found2", "Lost+Found", "xlost+found")
    write_file("lib/lost+found/12", "x")
    write_file("lib/{name}/originals/lost+found", gradient(2, 2))
    expect run_command("lib --size s=2x2") == CommandResult {
      stdout: "switched \"{name}\": 1 made, 0 reused\n1 switched, 0 up to date, 0 kept\n",
    }
  })
}

test "what was staged is removed if another album can't be measured" with scenarios {
  with_tool(() => {
    add_album("a", 1)
    stage_without_switching("a", command)
    add_album("b", 1)
    file_details.chmod("lib/b/thumbnails", 0)
    expect run_command("{command} --budget 1M").stdout.ends_with("0 up to date, 2 kept\n")
    expect not has_staging("a")
  })
}

test "an album that's deleted during the survey doesn't hold up the others" with scenarios {
  with_tool(() => {
    add_album("a", 1)
    add_album("b", 1)
    (result, _) = sim.pause_at_file_operation(
      each(1..=40),
      1m,
      () => run_command("{command} --budget 1M"),
      _ => io.remove_tree("lib/b") catch e { panic("{e}") },
    )
    expect result.stdout.contains("switched a")
  })
}

test "what was staged for an album that can no longer be read is removed" with scenarios {
  with_tool(() => {
    add_album("a", 1)
    before = files_in("lib")
    stage_without_switching("a", command)
    denied = each("originals/0.ppm", "focus.txt", "thumbnails")
    main_host().edit_disk(disk => { disk.denied = ["lib/a/{denied}"] })
    expect run_command(command).stdout.starts_with("kept a: ")
    expect files_in("lib") == before and not has_staging("a")
  })
}

test "room that a failed album was to take goes to another" with scenarios {
  with_tool(() => {
    add_album("a", 1)
    add_album("b", 1)  // The budget has room for only one of them.
    main_host().edit_disk(disk => { disk.denied = ["lib/a/.thumbnails.staged/wide.0.ppm"] })
    result = run_command("{command} --budget 29000")
    expect result.stdout.starts_with("kept a") and result.stdout.contains("switched b")
  })
}

test "room goes to another album whenever an upload makes the first too large" with scenarios {
  set_time_limit(120s)
  with_tool(() => {
    add_album("a", 1)
    add_album("b", 1)  // The budget has room for only one of them.
    operation = each(1..=250)
    (result, uploaded) = sim.pause_at_file_operation(
      operation,
      1m,
      () => run_command("{command} --budget 29000"),
      _ => write_file("lib/a/originals/1.ppm", gradient(8, 4)),
    )
    if operation == 250 { expect uploaded is none }  // So no operation was left out.

    expect result.stdout.ends_with("1 switched, 0 up to date, 1 kept\n")
  })
}

test "room goes to another album whenever the disk fills too far for the first" with scenarios {
  set_time_limit(120s)
  with_tool(() => {
    add_album("a", 3)  // This needs 28,990 bytes, and is preferred because it grows less.
    add_album("b", 2, old_bytes: 0)  // This needs 20,692.
    main_host().edit_disk(disk => { disk.free_bytes = 29_000 })
    operation = each(1..=350)
    (result, _) = sim.pause_at_file_operation(
      operation,
      1m,
      () => run_command(command),
      _ => main_host().edit_disk(disk => { disk.free_bytes -= 4000 }),
    )

    expect result.stdout.contains("switched a") or result.stdout.contains("switched b")
  })
}

test "when an album fails to make room, two small ones still beat a large one" with scenarios {
  with_tool(() => {
    add_album("fails", 1, old_bytes: 36_864)  // This takes 41,014 bytes.
    add_album("large", 3, old_bytes: 0)       // This takes 4,258, and needs 28,990.
    add_album("small1", 1, old_bytes: 0)      // These take 4,150 each, and need 12,394.
    add_album("small2", 1, old_bytes: 0)
    main_host().edit_disk(disk => { disk.denied = ["lib/fails/.thumbnails.staged/wide.0.ppm"] })
    expect run_command("{command} --budget {41_014 + 4_258 + 2 * 4_150 + 29_000}").stdout
      .ends_with("2 switched, 0 up to date, 2 kept\n")
  })
}

test "what a killed run staged is reused with no more room than the first run had" with scenarios {
  with_tool(() => {
    add_album("a", 1)  // This takes 8,246 bytes.
    stage_without_switching("a", command)
    remove_file("lib/a/.thumbnails.staged/wide.0.ppm")
    expect run_command("{command} --budget {8_246 + 12_394}").stdout
      .starts_with("switched a: 1 made, 1 reused\n")
  })
}

test "an album that uploads put off still reuses what a killed run staged" with scenarios {
  set_time_limit(120s)
  with_tool(() => {
    add_album("a", 1)  // This takes 8,246 bytes, and has staged 12,394.
    stage_without_switching("a", command)
    add_album("b", 1, old_bytes: 36_864)  // This takes 41,014, and needs 12,394.
    (result, were_uploaded) = sim.pause_at_file_operation(
      each(1..=300),
      1m,
      () => run_command("{command} --budget {8_246 + 12_394 + 41_014 + 12_394}"),
      _ => for i in 1..=2 { write_file("lib/a/originals/{i}.ppm", gradient(8, 4)) },
    )

    expect were_uploaded is not none and result.stdout.contains("switched b")
    if shown("a").size == 6 {
      expect result.stdout.contains("switched a: 4 made, 2 reused")
    }
  })
}

test "what was staged is removed whenever uploads leave its album no room" with scenarios {
  set_time_limit(120s)
  with_tool(() => {
    add_album("a", 1)
    stage_without_switching("a", command)
    _ = sim.pause_at_file_operation(
      each(1..=250),
      1m,
      () => run_command("{command} --budget {8_246 + 12_394}"),
      _ => write_file("lib/a/originals/1.ppm", gradient(8, 4)),
    )
    expect not has_staging("a")
  })
}

test "what a killed run staged makes way for albums that can now switch" with scenarios {
  with_tool(() => {
    add_album("big", 9)
    stage_without_switching("big", command)
    add_album("small", 1)
    before = shown("big")

    result = run_command("{command} --budget 64K")
    expect result.stdout.starts_with("switched small: 2 made, 0 reused\nkept big: it needs 78778 ")
    expect shown("big") == before and not has_staging("big")
  })
}

// No file or folder can take less than this on a disk with 4 KiB blocks.
fn least_space_taken() -> Int {
  thumbnails = files_in("lib").filter_map((path, contents) => {
    if path.contains("thumbnails") { contents.size.round_up(4096) } else { none }
  })

  thumbnails.sum() + ["large", "small"].sum(album => if has_staging(album) { 8192 } else { 4096 })
}

test "a tight budget is kept at every moment, and is still enough after a kill" with scenarios {
  set_time_limit(120s)
  with_tool(() => {
    add_shrinking_albums()
    budget = 106_712 + 12_394
    tight = "{command} --budget {budget}"
    operation = each(1..=800)
    (_, killed) = sim.pause_at_file_operation(operation, 1m, () => run_command(tight), _ => kill())
    if operation == 800 { expect killed is none }  // So no operation was left out.

    expect least_space_taken() <= budget
    expect run_command(tight).exit_code == 0
    expect shown("small").size == 2 and shown("large").size == 6
  })
}

test "whatever fails, an album isn't staged in room that wasn't freed" with scenarios {
  set_time_limit(120s)
  with_tool(() => {
    add_album("large", 2)  // This takes 12,396 bytes, and grows to 20,692.
    add_album("small", 1, old_bytes: 36_864)
    (old_large, old_small) = (shown("large"), shown("small"))
    budget = 12_396 + 41_014 + 12_394

    _ = simulate(() => run_command("{command} --budget {budget}"))
    expect least_space_taken() <= budget
    if shown("small") == old_small {
      expect shown("large") == old_large and not has_staging("large")
    }
  })
}

test "one upload doesn't strand the albums that need its album's space" with scenarios {
  with_tool(() => {
    for name in ["p.ppm", "q.ppm"] {
      for album in ["a", "b", "c", "d"] {
        write_file("lib/{album}/originals/{name}", gradient(8, 4))
      }

      write_file("lib/a/thumbnails/s.{name}", "o".repeat(100_000))
    }

    var is_uploaded = false
    result = run_beside_service("lib --size s=100x100 --budget 320K", () => {
      if not is_uploaded and is_drafting("a", "q.ppm") {
        write_file("lib/a/originals/r.ppm", gradient(8, 4))
        is_uploaded = true
      }
    })

    expect result == CommandResult {
      stdout: """
        switched a: 1 made, 2 reused
        switched b: 2 made, 0 reused
        switched c: 2 made, 0 reused
        switched d: 2 made, 0 reused
        4 switched, 0 up to date, 0 kept

        """,
    }
  })
}

type Change = upload | retouch | shrink | delete | refocus

// Each is one step of the service's, and leaves a valid album.
fn Change.make(self) {
  match self {
    :upload => {
      write_file("lib/a/originals/2.ppm", gradient(8, 4))
      write_file("lib/a/thumbnails/small.2.ppm", "old")
      write_file("lib/a/focus.txt", "7 3 1.ppm\n0 0 2.ppm")
    }
    :retouch => write_file("lib/a/originals/1.ppm", gradient(8, 4, 99))
    :shrink => {
      write_file("lib/a/originals/1.ppm", gradient(2, 2))
      write_file("lib/a/focus.txt", "0 0 1.ppm")
    }
    :delete => {
      for path in ["originals/1.ppm", "thumbnails/small.1.ppm", "focus.txt"] {
        // `remove_file` would also empty a file that's open, which no real removal does.
        io.Folder.open_to_edit("lib/a").remove(path)
      }
    }
    :refocus => write_file("lib/a/focus.txt", "0 0 1.ppm")
  }
}

test "whenever one change comes, a second try converts the album" with scenarios {
  set_time_limit(120s)
  with_tool(() => {
    one_size = "lib --size small=2x2"
    add_album("a", 2)
    write_file("lib/a/focus.txt", "7 3 1.ppm")
    start = each<model.Start>(:fresh, :half_staged, :up_to_date)
    if start is :up_to_date { _ = run_command(one_size) }
    if start is :half_staged {
      stage_without_switching("a", one_size)
      remove_file("lib/a/.thumbnails.staged/small.0.ppm")
    }

    before = shown("a")
    (change, operation) = (each(Change.all), each(1..=220))
    (result, was_staging) = sim.pause_at_file_operation(
      operation,
      1m,
      () => run_command(one_size),
      _ => {
        is_staging = start is not :up_to_date
          and shown("a") == before
          and files_in("lib/a/.thumbnails.staged").count((name, _) => name.starts_with("small."))
            < 2
        change.make() catch e { panic("{e}") }
        is_staging
      },
    )
    if operation == 220 { expect was_staging is none }  // So no operation was left out.

    expect result.exit_code == 0 and not has_staging("a")
    if was_staging == true {
      expect run_command("{one_size} --dry-run").stdout.ends_with("1 up to date, 0 kept\n")
    }
  })
}

// Uploads a picture to an album of one during each try, up to `uploads` times, and calls `watch`
// all along. Returns the number of uploads too.
fn run_with_uploads(arguments: Str, album: Str, uploads: Int, watch: fn()) -> (CommandResult, Int) {
  var newest = 0
  result = run_beside_service(arguments, () => {
    if newest < uploads and is_drafting(album, "{newest}.ppm") {
      newest += 1
      write_file("lib/{album}/originals/{newest}.ppm", gradient(8, 4, u8(newest)))
    }

    watch()
  })

  (result, newest)
}

test "an album gets up to a third try at once, and one line" with scenarios {
  with_tool(() => {
    add_album("a", 1)
    add_album("b", 1)
    before = shown("a")
    uploads = each(1, 2, 3, 100)
    (result, uploaded) = run_with_uploads(command, "a", uploads, () => {
      expect not (has_staging("a") and has_staging("b"))
    })

    line = if uploads < 3 {
      "switched a: 2 made, {2 * uploads} reused"
    } else {
      "kept a: it changed while it was being converted"
    }

    expect result.stdout.starts_with("{line}\nswitched b") and result.stdout.lines().size == 3
    expect uploaded == min(uploads, 3) and not has_staging("a")
    expect if uploads < 3 { shown("a").size == 2 + 2 * uploads } else { shown("a") == before }
  })
}

test "an album that has to wait for room gets its next try with what it staged" with scenarios {
  with_tool(() => {
    // Each takes 41,014 bytes, and needs 12,394. Two more pictures for a don't fit until b is done.
    for album in ["a", "b"] { add_album(album, 1, old_bytes: 36_864) }
    tight = "{command} --budget {2 * (41_014 + 12_394)}"
    (uploads, line) = each(
      (1, "switched a: 4 made, 2 reused"),
      (2, "switched a: 2 made, 6 reused"),
      (3, "kept a: it changed while it was being converted"),
    )
    (result, _) = run_with_uploads(tight, "a", uploads, () => {
      if is_drafting("a", "0.ppm") { write_file("lib/a/originals/more.ppm", gradient(8, 4)) }
    })

    expect result.stdout.starts_with("switched b: 2 made, 0 reused\n{line}\n")
    expect not has_staging("a")
  })
}

test "an album that's spoiled in any try is kept for that reason" with scenarios {
  with_tool(() => {
    add_album("a", 1)
    before = shown("a")
    (path, contents, reason) = each(
      ("originals/0.ppm", "JFIF", "can't read 0.ppm: it isn't a binary PPM file"),
      ("focus.txt", "8 0 0.ppm", "the focal point of 0.ppm is outside the picture"),
      ("focus.txt", "0 0 9.ppm", "line 1 of focus.txt: the album has no such picture"),
      (
        ".thumbnails.staged/stray",
        "",
        "its staging folder doesn't hold exactly its new thumbnails",
      ),
    )
    uploads = each(0..3)
    (result, _) = run_with_uploads(command, "a", uploads, () => {
      if is_drafting("a", "{uploads}.ppm") { write_file("lib/a/{path}", contents) }
    })

    expect result.stdout == "kept a: {reason}\n0 switched, 0 up to date, 1 kept\n"
    expect shown("a") == before and not has_staging("a")
  })
}

test "every try keeps to the budget, and no album that fits is left out" with scenarios {
  set_time_limit(120s)
  with_tool(() => {
    add_album("large", 2, old_bytes: each(3, 20_000))
    add_album("small", 1, old_bytes: each(3, 36_864))
    before = shown("small")
    budget = least_space_taken() + each(3..=12) * 4096 + 1000
    tight = "{command} --budget {budget}"
    (result, uploaded) =
      run_with_uploads(tight, "small", each(1..=3), () => { expect least_space_taken() <= budget })

    expect result.stdout.lines().size == 3 and not has_staging("small") and not has_staging("large")
    if result.stdout.contains("switched small") {
      expect shown("small").size == 2 + 2 * uploaded
    } else {
      expect shown("small") == before
    }

    if uploaded < 3 {
      expect run_command("{tight} --dry-run").stdout.contains("dry run: 0 switched")
    }
  })
}

test "after a power cut in a second try, an album is all old or all new" with scenarios {
  set_time_limit(120s)
  with_tool(() => {
    new = add_album_to_disturb("a", 2)
    remove_file("lib/a/originals/1.ppm")
    before = shown("a")
    operation = each(100..=450)
    (_, cut) = sim.pause_at_file_operation(
      operation,
      1m,
      () => run_with_uploads(command, "a", 1, () => {}),
      _ => power_loss(),
    )
    if operation == 450 { expect cut is none }  // So no later operation was left out.

    expect shown("a") == before or shown("a") == new
  })
}

test "a dry run foretells the real one, and changes nothing" with scenarios {
  with_tool(() => {
    add_album("begun", 1)
    stage_without_switching("begun", command)
    write_file("lib/begun/.thumbnails.staged/wide.0.ppm", "damaged")
    add_album("huge", 20)
    write_file("lib/broken/originals/0.ppm", "JFIF")
    before = files_in("lib")

    expect run_command("{command} --budget 120000 --dry-run") == CommandResult {
      exit_code: 1,
      stdout: """
        would keep broken: can't read 0.ppm: it isn't a binary PPM file
        thumbnails take 107756 bytes now
        would switch begun: it needs 4148 bytes of room, and frees 8246
        would keep huge: it needs 170096 bytes of room, and 20490 are left
        dry run: 1 switched, 0 up to date, 2 kept

        """,
    }

    expect files_in("lib") == before

    expect run_command("{command} --budget 120000") == CommandResult {
      exit_code: 1,
      stdout: """
        kept broken: can't read 0.ppm: it isn't a binary PPM file
        switched begun: 1 made, 1 reused
        kept huge: it needs 170096 bytes of room, and 20490 are left
        1 switched, 0 up to date, 2 kept

        """,
    }
  })
}

test "an album that's a link is reported, and not followed" with scenarios {
  with_tool(() => {
    add_album("a", 1)
    file_details.make_symlink("a", "lib/b")
    result = run_command("{command}{each("", " --budget 1M")}")
    expect result.stdout.starts_with("kept b") and result.stderr == ""
    expect result.stdout.ends_with("1 switched, 0 up to date, 1 kept\n")
  })
}

type Room = Int where -1 <= it <= 20  // This is in half blocks.

test "a run agrees with a plain model of the library" (albums: [model.Album; 4], room: Room)
    with scenarios {
  set_time_limit(120s)
  with_tool(() => {
    model.set_up(albums)
    before = List.filled_by(albums.size, n => (shown("{n}"), files_in("lib/{n}/originals")))
    budget = model.shown_bytes(albums) + room * 2048
    switched = model.most_that_can_switch(albums, budget)
    up_to_date = albums.count(one => one.start is :up_to_date)
    kept = albums.size - switched - up_to_date
    totals = "{switched} switched, {up_to_date} up to date, {kept} kept\n"

    expect run_command("{model.command} --budget {budget} --dry-run").stdout.ends_with(totals)
    result = run_command("{model.command} --budget {budget}")
    expect result.stdout.ends_with(totals) and result.exit_code == min(kept, 1)
    for n, one in albums {
      (thumbnails, originals) = before[n]
      if result.stdout.contains("switched {n}:") {
        expect one.is_all_new(shown("{n}"))
      } else {
        expect shown("{n}") == thumbnails
      }

      expect files_in("lib/{n}/originals") == originals and not has_staging("{n}")
    }
  })
}

test "room that an album fails to make isn't planned with" with scenarios {
  set_time_limit(120s)
  with_tool(() => {
    growing = [each(1..=3), each(1..=3), each(1..=3)]
    if not growing.is_sorted() { return }
    shrinking = model.Album { start: :fresh, pictures: 1, old_blocks: 7, x: 0, y: 0 }
    var albums =
      [shrinking] + growing.map(pictures => model.Album { ..shrinking, pictures, old_blocks: 0 })
    model.set_up(albums)
    budget = model.shown_bytes(albums) + each(6..=20) * 2048
    main_host().edit_disk(disk => { disk.denied = ["lib/0/.thumbnails.staged/wide.0.ppm"] })

    // The run should do as well as one that knew from the start.
    albums[0].start = :unreadable
    switched = model.most_that_can_switch(albums, budget)
    expect run_command("{model.command} --budget {budget}").stdout
      .ends_with("{switched} switched, 0 up to date, {4 - switched} kept\n")
  })
}
