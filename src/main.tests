// These tests run the real main on a simulated machine.
import file_details
import server/scenarios { CommandResult, main_host, run_command, write_file }
import ./machine { add_album, files_in, has_staging, shown, stage_without_switching }
import ./samples { gradient }

const command = "lib --size small=2x2 --size wide=4x1"

fn with_tool(scene: fn()) { scenarios.run(main, autostart: false, scene) }

test "an album's old thumbnails are replaced by one of each size for each picture" with scenarios {
  with_tool(() => {
    add_album("trip", 2)
    write_file("lib/trip/focus.txt", "7 0 1.ppm\n")
    write_file("lib/trip/thumbnails/retired/0.ppm", "old")
    originals = files_in("lib/trip/originals")

    expect run_command(command) == CommandResult {
      stdout: "switched trip: 4 made, 0 reused\n1 switched, 0 up to date, 0 kept\n",
    }

    new = shown("trip")
    expect new.keys().sorted() == ["small.0.ppm", "small.1.ppm", "wide.0.ppm", "wide.1.ppm"]
    expect new.get("small.0.ppm")?.ends_with([3, 1, 0, 5, 1, 0, 3, 3, 0, 5, 3, 0]) == true
    expect new.get("small.1.ppm")?.ends_with([5, 1, 1, 7, 1, 1, 5, 3, 1, 7, 3, 1]) == true
    expect new.get("wide.1.ppm")?.ends_with([1, 1, 1, 3, 1, 1, 5, 1, 1, 7, 1, 1]) == true
    expect files_in("lib/trip/originals") == originals and not has_staging("trip")
  })
}

test "an album with an unreadable picture is kept, and the others go on" with scenarios {
  with_tool(() => {
    add_album("a", 2)
    add_album("b", 1)
    write_file("lib/a/originals/1.ppm", "P6 8 4 255\nshort")
    before = files_in("lib/a")

    result = run_command(command)
    expect result.exit_code == 1
    expect result.stdout.starts_with("kept a: can't read 1.ppm: some of its pixels are missing\n")
    expect files_in("lib/a") == before and shown("b").size == 2
  })
}

test "a disk that can't swap two folders keeps the old thumbnails" with scenarios {
  with_tool(() => {
    add_album("a", 1)
    before = files_in("lib")
    main_host().edit_disk(disk => { disk.supports_swaps = false })
    expect run_command(command).exit_code == 1
    expect files_in("lib") == before and not has_staging("a")
  })
}

test "a link to the originals doesn't lead to their removal" with scenarios {
  with_tool(() => {
    write_file("lib/a/originals/0.ppm", "P6 1 1 255\nrgb")
    file_details.make_symlink(
      "originals",
      each<Path>("lib/a/thumbnails", "lib/a/.thumbnails.staged"),
    )
    _ = run_command(command)
    expect files_in("lib/a/originals") == Map.of_pairs([("0.ppm", copy "P6 1 1 255\nrgb".bytes)])
  })
}

test "a run that can't start exits with 2" with scenarios {
  with_tool(() => {
    expect run_command(command)
      == CommandResult { exit_code: 2, stderr: "rethumb: \"lib\": no such file or folder\n" }

    add_album("a", 1)
    expect run_command("lib").exit_code == 2
    expect run_command("lib --size 2x2").stderr.contains("LABEL=WIDTHxHEIGHT")
    expect run_command("lib --size a=1x1 --size a=2x2").stderr.contains("different labels")
  })
}

test "a second run leaves an album alone until its pictures or crops change" with scenarios {
  with_tool(() => {
    add_album("a", 2)
    _ = run_command(command)
    expect run_command(command) == CommandResult { stdout: "0 switched, 1 up to date, 0 kept\n" }

    match each(0..4) {
      0 => write_file("lib/a/originals/0.ppm", gradient(8, 4, 99))
      1 => write_file("lib/a/originals/2.ppm", gradient(8, 4))
      2 => write_file("lib/a/focus.txt", "0 0 1.ppm")
      else => write_file("lib/a/thumbnails/small.deleted.ppm", "old")
    }

    expect run_command(command).stdout.starts_with("switched a")
  })
}

test "staged thumbnails are reused only if they're whole and still right" with scenarios {
  with_tool(() => {
    add_album("a", 4)
    stage_without_switching("a", command)
    write_file("lib/a/originals/0.ppm", gradient(8, 4, 99))  // Only its pixels differ.
    write_file("lib/a/focus.txt", "0 2 1.ppm")  // This moves the small crop, but not the wide one.
    write_file("lib/a/originals/2.ppm", gradient(8, 4, 2))  // This is the same picture again.
    write_file("lib/a/.thumbnails.staged/wide.3.ppm", "P6\n")
    write_file("lib/a/.thumbnails.staged/.wide.3.ppm", "P6\n")
    write_file("lib/a/.thumbnails.staged/retired.3.ppm", "P6\n")

    // The same album, converted from nothing, shows what's right.
    for name, contents in files_in("lib/a/originals") {
      write_file("lib/b/originals/{name}", contents)
    }

    write_file("lib/b/focus.txt", "0 2 1.ppm")

    expect run_command(command).stdout.contains("switched a: 4 made, 4 reused\n")
    expect shown("a") == shown("b") and shown("a").size == 8
  })
}
