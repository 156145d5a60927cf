// These tests run the real main with --album, on a simulated machine.
import file_details
import server/scenarios { CommandResult, check_concurrent, main_host, run_command, write_file }
import ./machine { add_album, files_in, has_staging, shown, stage_without_switching }
import ./main
import ./model

// An album of one picture needs 8,238 bytes in this size.
const command = "lib --size s=2x2"

fn with_tool(scene: fn()) { scenarios.run(main.main, autostart: false, scene) }

// Each has one picture, and no thumbnails.
fn add_new_albums(names: [Str]) {
  for name in names {
    write_file("lib/{name}/originals/p.ppm", "P6 2 2 255\nabcdefghijkl")
  }
}

test "just the named albums are converted and reported, each once" with scenarios {
  with_tool(() => {
    add_new_albums(["a", "b", "c"])
    expect run_command("{command} --album b --dry-run") == CommandResult {
      stdout: "thumbnails take 0 bytes now\n"
        + "would switch b: it needs 8238 bytes of room, and frees 0\n"
        + "dry run: 1 switched, 0 up to date, 0 kept\n",
    }

    expect run_command("{command} --album b") == CommandResult {
      stdout: "switched b: 1 made, 0 reused\n1 switched, 0 up to date, 0 kept\n",
    }

    expect run_command("{command} --album c --album b --album c") == CommandResult {
      stdout: "switched c: 1 made, 0 reused\n1 switched, 1 up to date, 0 kept\n",
    }

    expect run_command("{command} --album a --album weding")
      == CommandResult { exit_code: 2, stderr: "rethumb: no album named weding\n" }

    expect run_command(command) == CommandResult {
      stdout: "switched a: 1 made, 0 reused\n1 switched, 2 up to date, 0 kept\n",
    }

    expect run_command("{command} --size m=1x1 --carry-over --album b") == CommandResult {
      stdout: "switched b: 1 made, 0 reused, 1 carried over\n1 switched, 0 up to date, 0 kept\n",
    }
  })
}

test "named albums go in the usual order, and only they decide the exit code" with scenarios {
  with_tool(() => {
    add_new_albums(["a", "b"])
    for label in ["s", "m"] { write_file("lib/b/thumbnails/{label}.p.ppm", "old") }
    for name in ["x", "y"] { write_file("lib/{name}/originals/p.ppm", "JFIF") }

    (first, second) = each(("a", "b"), ("b", "a"))
    expect run_command("{command} --album {first} --album {second}") == CommandResult {
      stdout: "switched b: 1 made, 0 reused\nswitched a: 1 made, 0 reused\n"
        + "2 switched, 0 up to date, 0 kept\n",
    }

    expect run_command("{command} --album x --album a") == CommandResult {
      exit_code: 1,
      stdout: "kept x: can't read p.ppm: it isn't a binary PPM file\n"
        + "0 switched, 1 up to date, 1 kept\n",
    }
  })
}

test "the first name that's no album stops the run before it does anything" with scenarios {
  with_tool(() => {
    main_host().edit_disk(disk => { disk.ignores_case = each(false, true) })
    add_new_albums(["a", "a/inner", ".hidden", "lost+found"])
    write_file("lib/a/.thumbnails.staged/stray", "old")
    write_file("lib/file", "")
    before = files_in("lib")

    (name, quoted) = each(
      ("weding", `weding`),
      ("A", `A`),
      ("file", `file`),
      ("", `""`),
      ("a ", `"a "`),
      ("*", `"*"`),
      ("a/", `a/`),
      ("./a", `./a`),
      ("a/inner", `a/inner`),
      (".", `.`),
      ("..", `..`),
      (".hidden", `.hidden`),
      ("lost+found", `"lost+found"`),
    )
    expect run_command("{command} --album a --album '{name}' --album 0{each("", " --dry-run")}")
      == CommandResult { exit_code: 2, stderr: "rethumb: no album named {quoted}\n" }
    expect files_in("lib") == before
  })
}

test "a name that looks like an option or a pattern is just a name" with scenarios {
  with_tool(() => {
    name = each("-trip", "--dry-run", "*", "a,b", "a b", "été")
    add_new_albums(["a", "b", name])
    expect run_command("{command} --album '{name}'").stdout
      .ends_with("\n1 switched, 0 up to date, 0 kept\n")
    expect shown(name).has("s.p.ppm")
  })
}

test "a named link, or a named folder without originals, gets its usual line" with scenarios {
  with_tool(() => {
    add_album("a", 1)
    if each(false, true) {
      file_details.make_symlink(each<Path>("a", "nowhere"), "lib/b")
    } else {
      io.make_folders("lib/b")
    }

    before = files_in("lib")
    result = run_command("{command} --album b")
    expect files_in("lib") == before

    usual = run_command(command).stdout
    expect usual.starts_with("kept b: ")
    expect result == CommandResult {
      exit_code: 1,
      stdout: "{usual.lines()[0]}\n0 switched, 0 up to date, 1 kept\n",
    }
  })
}

test "what another album shows and has staged counts toward the budget, and stays" with scenarios {
  with_tool(() => {
    add_album("other", 1)  // This shows 8,246 bytes, and has staged 8,238.
    stage_without_switching("other", command)
    add_new_albums(["a"])

    tight = "{command} --album a --budget {16_484 + 8237}"
    reason = "a: it needs 8238 bytes of room, and 8237 are left"
    expect run_command("{tight} --dry-run") == CommandResult {
      exit_code: 1,
      stdout: "thumbnails take 16484 bytes now\nwould keep {reason}\n"
        + "dry run: 0 switched, 0 up to date, 1 kept\n",
    }

    expect run_command(tight)
      == CommandResult { exit_code: 1, stdout: "kept {reason}\n0 switched, 0 up to date, 1 kept\n" }
    expect run_command("{command} --album a --budget {16_484 + 8238}").exit_code == 0
    expect run_command(command).stdout.starts_with("switched other: 0 made, 1 reused\n")
  })
}

test "another album that can't be measured gets no line, but holds up a budget" with scenarios {
  with_tool(() => {
    add_new_albums(["a"])
    add_album("other", 1)
    file_details.chmod(each<Path>("lib/other", "lib/other/thumbnails"), 0)

    expect run_command("{command} --album a --budget 1G") == CommandResult {
      exit_code: 1,
      stdout: "kept a: it needs 8238 bytes of room, and an album that couldn't be measured may be "
        + "taking the rest of the budget\n0 switched, 0 up to date, 1 kept\n",
    }

    expect run_command("{command} --album a") == CommandResult {
      stdout: "switched a: 1 made, 0 reused\n1 switched, 0 up to date, 0 kept\n",
    }

    expect run_command("{command} --album a --budget 1G")
      == CommandResult { stdout: "0 switched, 1 up to date, 0 kept\n" }
  })
}

test "a named album's links don't lead to a change in another" with scenarios {
  with_tool(() => {
    add_album("other", 1)
    stage_without_switching("other", command)
    add_album("a", 1)
    file_details.chmod("lib/a/thumbnails", 0o700)
    file_details.chmod("lib/a/thumbnails/small.0.ppm", 0o600)
    match each(0..3) {
      0 => file_details.make_symlink("../other/.thumbnails.staged", "lib/a/.thumbnails.staged")
      1 => {
        io.remove_tree("lib/a/thumbnails")
        file_details.make_symlink("../other/thumbnails", "lib/a/thumbnails")
      }
      else => {
        io.make_folders("lib/a/.thumbnails.staged")
        file_details.make_hard_link(
          "lib/other/.thumbnails.staged/s.0.ppm",
          "lib/a/.thumbnails.staged/s.0.ppm",
        )
      }
    }

    before = state_of("other")
    _ = run_command("{command} --album a{each("", " --carry-over")}")
    expect state_of("other") == before
  })
}

// Each name in an album, with its inode, size, time, mode and bytes.
fn state_of(name: Str) -> List<(io.Entry, Int?, List<u8>)> {
  folder = io.Folder.open_to_read("lib/{name}")
  folder.walk("", _ => true).map(entry => {
    contents = if entry.stat.kind is :file { folder.read(entry.name) } else { List<u8>() }
    mode: Int? = file_details.metadata_in(folder, entry.name)?.mode
    (entry, mode, contents)
  })
}

test "whatever fails, an album that wasn't named isn't changed or reported" with scenarios {
  set_time_limit(120s)
  with_tool(() => {
    add_album("a", 1)
    add_album("unnamed", 1)
    write_file("lib/unnamed/.thumbnails.staged/stray", "old")
    io.sync_tree("lib")
    before = state_of("unnamed")

    result = simulate(() => run_command("{command} --album a"))
    expect state_of("unnamed") == before
    expect not result.stdout.contains("unnamed")
  })
}

test "runs for two albums at once act as if one ran after the other" with scenarios {
  set_time_limit(120s)
  with_tool(() => {
    add_new_albums(["a", "b"])
    tight = "{command} --budget 8238"  // There's room for only one of them.
    check_concurrent("{tight} --album a", "{tight} --album b", busy: ["another run"])
  })
}

type Room = Int where -1 <= it <= 20  // This is in half blocks.

test "a run for any choice of albums agrees with a plain model of the library" (
  albums: [model.Album; 4],
  is_named: [Bool; 4],
  room: Room,
  carries: Bool,
) with scenarios {
  set_time_limit(120s)
  with_tool(() => {
    model.set_up(albums)
    var arguments = "{model.command}{if carries { " --carry-over" } else { "" }}"
    var included = Map<Text, model.Album>(), others = Map<Text, model.Album>()
    for n, one in reverse albums {
      if is_named[n] { arguments.add(" --album {n}") }
      if is_named[n] or not is_named.has(true) {
        included["{n}"] = one
      } else {
        others["{n}"] = one
      }
    }

    share = model.shown_bytes(included.values()) + room * 2048
    arguments.add(" --budget {share + model.held_bytes(others.values())}")
    most = model.most_that_can_switch(included.values(), share, carries)
    up_to_date = included.count((_, one) => one.start is :up_to_date)
    kept = included.size - most - up_to_date
    totals = "{most} switched, {up_to_date} up to date, {kept} kept\n"
    before = others.map((name, _) => state_of(name))

    expect run_command("{arguments} --dry-run").stdout.ends_with(totals)
    result = run_command(arguments)
    expect result.stdout.ends_with(totals) and result.stdout.lines().size == most + kept + 1
    expect result.exit_code == min(kept, 1) and not included.any((name, _) => has_staging(name))
    expect others.map((name, _) => state_of(name)) == before

    // A run without the option makes the same bytes.
    switched = included.keys().filter(name => result.stdout.contains("switched {name}:"))
    with_option = switched.map(name => shown(name))
    for name in switched { io.remove_tree("lib/{name}/thumbnails") }
    _ = run_command(model.command)
    expect switched.size == most and switched.map(name => shown(name)) == with_option
  })
}
