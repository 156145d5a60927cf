// Counts the disk space that thumbnails take. Files that exist and files that are planned are
// counted in the same way, so a plan's numbers come true.
import io
import system
import ./staging
import ./thumbnail { Recipe }

const block = 4096

// A file takes whole blocks, and an entry in its folder, whose own blocks may be only half full.
fn file_bytes(name: Str, size: Int) -> Int { size.round_up(block) + 2 * name.size + 32 }

// Returns the space for a folder of these thumbnails.
pub fn planned(recipes: [Recipe]) -> Size {
  block + recipes.sum(recipe => file_bytes(recipe.name, recipe.file_size()))
}

// Returns the space for a thumbnail's contents, which a second name doesn't take again.
pub fn without_name(recipe: Recipe) -> Int { recipe.file_size().round_up(block) }

pub data Usage { shown: Size = 0, staged: Size = 0 }

// A file that has the same name in both folders adds only that name to what's staged.
pub fn measure(album: io.Folder) -> Usage {
  var usage = Usage {}, shown = Map<Text, io.Stat>()
  if entries_in(album, staging.shown) is some(entries) {
    usage.shown = total_bytes(entries, Map()) else fail album.error(staging.shown, :too_large)
    shown = Map.of(entries, entry => (entry.name, entry.stat))
  }

  if entries_in(album, staging.staged) is some(entries) {
    usage.staged = total_bytes(entries, shown) else fail album.error(staging.staged, :too_large)
  }

  usage
}

// Returns none if there's no such folder.
fn entries_in(album: io.Folder, folder: Str) -> List<io.Entry>? {
  if album.stat(folder)?.kind != :folder { return none }
  album.walk(folder, _ => true) catch e {
    if album.exists(folder) { fail e }
    return none  // Its album has just been deleted.
  }
}

// Returns none if it's too large to count, as sparse files can be.
fn total_bytes(entries: [io.Entry], counted: Map<Text, io.Stat>) -> Size? {
  claim never panics

  var total: Size = block
  for entry in entries {
    is_counted = counted.get(entry.name) is some(namesake) and namesake.is_same_file(entry.stat)
    size = if is_counted { 0 } else { try Size.of(entry.stat.size) }
    total = try Size.of(total + file_bytes(entry.name, size))
  }

  total
}

// Returns none if the file system doesn't say.
fn free_bytes(folder: io.Folder) -> Int? {
  match Disk.free_space(folder.handle) {
    :ok(bytes) => bytes
    :failed(:unsupported) => none
    :failed(reason) => fail folder.error("", reason)
  }
}

// What each album's thumbnails took when they were last measured.
pub type Ledger {
  pub readonly budget: Size?,
  albums: Map<Text, Int> = Map(),
  unmeasured: Set<Text> = Set(),
  pub readonly used: Int = 0,
}
  claim @used == @albums.values().sum()

pub fn Ledger.new(budget: Size?) -> Ledger { Ledger { budget } }

// `usage` is none if the album's thumbnails couldn't be measured.
pub fn Ledger.record(edit self, album: Str, usage: Usage?) {
  claim @unmeasured.has(album) == (usage is none)
  claim if usage is some(taken) {
    @albums.get(album) is some(bytes) and bytes == taken.shown + taken.staged
  }

  claim every other: Text {
    if other != album {
      @albums.get(other) == (old @albums).get(other)
        and @unmeasured.has(other) == (old @unmeasured).has(other)
    }
  }

  if usage is some(measured) {
    bytes = measured.shown + measured.staged
    @used += bytes - (@albums.get(album) else 0)
    @albums[album] = bytes
    @unmeasured.swap_remove(album)
  } else {
    @unmeasured.add(album)
  }
}

// An album that wasn't measured could be taking all that's left of the budget.
pub fn Ledger.is_room_known(self) -> Bool { @budget is none or @unmeasured.is_empty() }

// Returns how much more may be written in this folder, which is negative if the library is over
// its budget. The disk is asked each time, since other programs use it too.
pub fn Ledger.room(self, folder: io.Folder) -> Int {
  claim if succeeds and @budget is some(budget) {
    result + @albums.values().sum() <= budget and (@unmeasured.is_empty() or result <= 0)
  }

  unspent = (@budget else system.no_limit) - @used
  if not @is_room_known() { return min(unspent, 0) }
  if free_bytes(folder) is some(free) { min(unspent, free) } else { unspent }
}
