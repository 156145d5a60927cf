// Tells the operator what became of each album, as it happens.

pub type Report { switched: Int = 0, up_to_date: Int = 0, kept: Int = 0, has_trouble: Bool = false }

pub fn Report.new() -> Report { Report {} }

pub fn Report.add_switched(edit self, album: Str, made: Int, reused: Int) {
  @switched += 1
  Console.line("switched {album}: {made} made, {reused} reused")
}

pub fn Report.add_up_to_date(edit self) { @up_to_date += 1 }

pub fn Report.add_kept(edit self, album: Str, reason: LogLine) {
  @kept += 1
  @has_trouble = true
  Console.line("kept {album}: {reason}")
}

pub fn Report.add_no_room(edit self, album: Str, need: Int, room: Int) {
  @add_kept(
    album,
    if room >= 0 {
      "it needs {need} bytes of room, and {room} are left"
    } else {
      "it needs {need} bytes of room, and the library is {-room} over its budget"
    },
  )
}

pub fn Report.add_not_cleared(edit self, album: Str, reason: LogLine) {
  @has_trouble = true
  Log.line("rethumb: couldn't clean up in {album}: {reason}")
}

// Prints the totals, and returns the exit code.
pub fn Report.finish(self) -> u8 {
  Console.line("{@switched} switched, {@up_to_date} up to date, {@kept} kept")
  if @has_trouble { 1 } else { 0 }
}
