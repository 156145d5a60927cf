// Tells the operator what became of each album, as it happens.

pub type Report {
  is_preview: Bool,
  switched: Int = 0,
  up_to_date: Int = 0,
  kept: Int = 0,
  has_trouble: Bool = false,
}

pub fn Report.new(is_preview: Bool = false) -> Report { Report { is_preview } }

pub fn Report.add_usage(self, bytes: Int) { Console.line("thumbnails take {bytes} bytes now") }

pub fn Report.add_planned(edit self, album: Str, need: Int, freed: Int) {
  @switched += 1
  Console.line("would switch {album}: it needs {need} bytes of room, and frees {freed}")
}

// Where an album's new thumbnails came from.
pub data Counts { made: Int, reused: Int, carried: Int }

pub fn Report.add_switched(edit self, album: Str, counts: Counts) {
  @switched += 1
  line: LogLine = "switched {album}: {counts.made} made, {counts.reused} reused"
  Console.line(if counts.carried > 0 { "{line}, {counts.carried} carried over" } else { line })
}

pub fn Report.add_up_to_date(edit self) { @up_to_date += 1 }

pub fn Report.add_kept(edit self, album: Str, reason: LogLine) {
  @kept += 1
  @has_trouble = true
  Console.line(if @is_preview { "would keep {album}: {reason}" } else { "kept {album}: {reason}" })
}

// `room` is none if it isn't known.
pub fn Report.add_no_room(edit self, album: Str, need: Int, room: Int?) {
  shortage: LogLine = match room {
    some(left) if left >= 0 => "{left} are left"
    some(left) => "the library is {-left} over its budget"
    none => "an album that couldn't be measured may be taking the rest of the budget"
  }

  @add_kept(album, "it needs {need} bytes of room, and {shortage}")
}

pub fn Report.add_not_cleared(edit self, album: Str, reason: LogLine) {
  @has_trouble = true
  Log.line("rethumb: couldn't clean up in {album}: {reason}")
}

// Prints the totals, and returns the exit code.
pub fn Report.finish(self) -> u8 {
  totals: LogLine = "{@switched} switched, {@up_to_date} up to date, {@kept} kept"
  Console.line(if @is_preview { "dry run: {totals}" } else { totals })
  if @has_trouble { 1 } else { 0 }
}
