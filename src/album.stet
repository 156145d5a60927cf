// Takes one album from its old thumbnails to its new ones.
import cores
import io
import ./pictures
import ./staging
import ./style { Format }

// The service changed the album's pictures or focal points while it was being staged.
pub data Changed {}

pub Changed is Shown {
  fn text(self) -> LogLine { "it changed while it was being converted" }
}

// If this fails, the album still shows its old thumbnails. Either way, the staging folder is left
// for the caller to clear.
pub fn convert(album: io.Folder, formats: [Format]) {
  all = pictures.read_all(album, formats)
  staging.prepare(album)
  _ = cores.map(all, picture => {
    for i, file in picture.make(album, picture.recipes) {
      staging.add(album, picture.recipes[i].name, file)
    }
  })

  if pictures.read_all(album, formats) != all { fail Changed {} }
  staging.switch(album)
}
