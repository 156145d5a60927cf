// A plain model of a library, from README.md and NOTES.md. It shares no code with the program.
import io
import server/scenarios { remove_file, run_command, write_file }
import ./machine { Files, add_album, shown, stage_without_switching }

pub type Start = fresh | half_staged | up_to_date | unreadable
pub type PictureCount = Int where 1 <= it <= 3
pub type Blocks = Int where 0 <= it <= 7
pub type Column = Int where 0 <= it < 8
pub type Row = Int where 0 <= it < 4

// Each picture is 8x4, and has this focal point and one old thumbnail of `old_blocks`.
pub data Album { start: Start, pictures: PictureCount, old_blocks: Blocks, x: Column, y: Row }

// The thumbnails are the size of their crops, so their pixels say where they came from.
pub const command = "lib --size small=4x4 --size wide=8x1"

// Makes the albums 0, 1 and so on.
pub fn set_up(albums: [Album]) {
  for n, album in albums {
    add_album("{n}", album.pictures, old_bytes: album.old_blocks * 4096)
    lines = List.filled_by(album.pictures, i => "{album.x} {album.y} {i}.ppm")
    write_file("lib/{n}/focus.txt", lines.join("\n"))
    match album.start {
      :fresh => {}
      :half_staged => {
        stage_without_switching("{n}", command)
        for i in 0..album.pictures { remove_file("lib/{n}/.thumbnails.staged/wide.{i}.ppm") }
      }
      :up_to_date => _ = run_command(command)
      :unreadable => write_file("lib/{n}/originals/0.ppm", "JFIF")
    }

    // It's hidden from the runs that set up the later ones.
    io.rename("lib/{n}", "lib/.{n}")
  }

  for n in 0..albums.size { io.rename("lib/.{n}", "lib/{n}") }
}

// A file of one block that's named small.0.ppm takes 4,150 bytes, and wide.0.ppm 4,148.
fn Album.old_bytes(self) -> Int { 4096 + @pictures * (@old_blocks * 4096 + 54) }
fn Album.new_bytes(self) -> Int { 4096 + @pictures * (4150 + 4148) }

pub fn shown_bytes(albums: [Album]) -> Int {
  albums.sum(album => if album.start is :up_to_date {
    album.new_bytes()
  } else {
    album.old_bytes()
  })
}

// Tries every order. What's staged makes no difference, since it can always be removed.
pub fn most_that_can_switch(albums: [Album], budget: Int) -> Int {
  var most = 0
  for n, album in albums {
    if album.start is :fresh | :half_staged and shown_bytes(albums) + album.new_bytes() <= budget {
      var later = copy albums
      later[n].start = :up_to_date
      most = max(most, 1 + most_that_can_switch(later, budget))
    }
  }

  most
}

// Says whether there's just one thumbnail of each size for each picture, with its focal point in
// it.
pub fn Album.is_all_new(self, thumbnails: Files) -> Bool {
  for i in 0..@pictures {
    for (label, pixels) in [("small", 16), ("wide", 8)] {
      file = thumbnails.get("{label}.{i}.ppm") else return false
      focal_pixel = [u8(@x), u8(@y), u8(i)]
      if not file.last_items(pixels * 3).chunks(3).any(pixel => pixel == focal_pixel) {
        return false
      }
    }
  }

  thumbnails.size == 2 * @pictures
}
