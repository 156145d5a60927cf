// A plain model of a library, from README.md and NOTES.md. It shares no code with the program.
import io
import server/scenarios { remove_file, run_command, write_file }
import ./machine { Files, add_album, shown, stage_without_switching }

// An album that's `half_right` also shows its new small thumbnails. So does one that's
// `half_copied`, and it has staged copies of them too.
pub type Start = fresh | half_staged | up_to_date | unreadable | half_right | half_copied
pub type PictureCount = Int where 1 <= it <= 3
pub type Blocks = Int where 0 <= it <= 7
pub type Column = Int where 0 <= it < 8
pub type Row = Int where 0 <= it < 4

// Each picture is 8x4, and has this focal point and one old thumbnail of `old_blocks`.
pub data Album { start: Start, pictures: PictureCount, old_blocks: Blocks, x: Column, y: Row }

// The thumbnails are the size of their crops, so their pixels say where they came from.
pub const command = "lib --size small=4x4 --size wide=8x1"

// Makes the albums 0, 1 and so on.
pub fn set_up(albums: [Album]) {
  for n, album in albums {
    add_album("{n}", album.pictures, old_bytes: album.old_blocks * 4096)
    lines = List.filled_by(album.pictures, i => "{album.x} {album.y} {i}.ppm")
    write_file("lib/{n}/focus.txt", lines.join("\n"))
    match album.start {
      :fresh => {}
      :half_staged => {
        stage_without_switching("{n}", command)
        for i in 0..album.pictures { remove_file("lib/{n}/.thumbnails.staged/wide.{i}.ppm") }
      }
      :up_to_date => _ = run_command(command)
      :half_right | :half_copied => {
        before = shown("{n}")
        _ = run_command("lib --size small=4x4")
        if album.start is :half_copied {
          for name, file in shown("{n}") { write_file("lib/{n}/.thumbnails.staged/{name}", file) }
        }

        for name, file in before {
          write_file("lib/{n}/thumbnails/{name.replace("small", "older")}", file)
        }
      }
      :unreadable => write_file("lib/{n}/originals/0.ppm", "JFIF")
    }

    // It's hidden from the runs that set up the later ones.
    io.rename("lib/{n}", "lib/.{n}")
  }

  for n in 0..albums.size { io.rename("lib/.{n}", "lib/{n}") }
}

// How many of its new thumbnails an album that's waiting already shows.
pub fn Album.right(self) -> Int {
  if @start is :half_right | :half_copied { @pictures } else { 0 }
}

// A file of one block that's named small.0.ppm takes 4,150 bytes, and wide.0.ppm 4,148.
fn Album.old_bytes(self) -> Int {
  4096 + @pictures * (@old_blocks * 4096 + 54) + @right() * 4150
}

fn Album.new_bytes(self) -> Int { 4096 + @pictures * (4150 + 4148) }

pub fn shown_bytes(albums: [Album]) -> Int {
  albums.sum(album => if album.start is :up_to_date {
    album.new_bytes()
  } else {
    album.old_bytes()
  })
}

// What the albums that a run doesn't name take of its budget, since nothing in them can be removed.
pub fn held_bytes(unnamed: [Album]) -> Int {
  begun = unnamed.filter(album => album.start is :half_staged | :half_copied)
  shown_bytes(unnamed) + begun.sum(album => 4096 + album.pictures * 4150)
}

// Tries every order. What's staged makes no difference, since it can always be removed.
pub fn most_that_can_switch(albums: [Album], budget: Int, carries: Bool = false) -> Int {
  var most = 0
  for n, album in albums {
    need = album.new_bytes() - (if carries { album.right() * 4096 } else { 0 })
    if album.start is not :up_to_date | :unreadable and shown_bytes(albums) + need <= budget {
      var later = copy albums
      later[n].start = :up_to_date
      most = max(most, 1 + most_that_can_switch(later, budget, carries))
    }
  }

  most
}

// Says whether there's just one thumbnail of each size for each picture, with its focal point in
// it.
pub fn Album.is_all_new(self, thumbnails: Files) -> Bool {
  for i in 0..@pictures {
    for (label, pixels) in [("small", 16), ("wide", 8)] {
      file = thumbnails.get("{label}.{i}.ppm") else return false
      focal_pixel = [u8(@x), u8(@y), u8(i)]
      if not file.last_items(pixels * 3).chunks(3).any(pixel => pixel == focal_pixel) {
        return false
      }
    }
  }

  thumbnails.size == 2 * @pictures
}
