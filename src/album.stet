// Takes one album from its old thumbnails to its new ones.
import cores
import io
import ./carrying { Found }
import ./pictures { Changed, Picture }
import ./plan { Cost }
import ./predecessors { Predecessors }
import ./report { Counts }
import ./space { Usage }
import ./staging
import ./style { Format }
import ./thumbnail { Recipe }

// An album that keeps changing gets no more tries than this, so that a run ends.
pub const max_tries = 3

// Another program added or removed a staged file, or the disk ignores the case of names.
pub data WronglyStaged {}

pub WronglyStaged is Shown {
  fn text(self) -> LogLine { "its staging folder doesn't hold exactly its new thumbnails" }
}

// Its originals may just not be mounted.
pub data NoPictures {}

pub NoPictures is Shown {
  fn text(self) -> LogLine { "it has thumbnails but no pictures" }
}

pub fn read_pictures(album: io.Folder, formats: [Format]) -> List<Picture> {
  all = pictures.read_all(album, formats)
  if all.is_empty()
      and album.exists(staging.shown)
      and not album.list_names(staging.shown).is_empty() {
    fail NoPictures {}
  }

  all
}

// What it takes to switch an album.
pub type Job {
  pictures: List<Picture>,
  // The names of the thumbnails that an earlier run staged or carried, and that can stay.
  pub readonly reusable: Set<Text>,
  // The shown files that stay, by name. The reusable ones are in the staging folder already.
  carried: Map<Text, Found>,
  // Those that would be carried if nothing were staged.
  carriable: Map<Text, Found>,
  may_carry: Bool,
}

// Returns none if the album already shows just its new thumbnails.
pub fn job_for(album: io.Folder, formats: [Format], may_carry: Bool) -> Job? {
  claim if succeeds and result is some(job) {
    last finished_in(_, folder, checked) returned finished
      and last carrying.shared_names returned shared
      and folder == ".thumbnails.staged"
      and checked == job.pictures
      and every name: Text {
        job.reusable.has(name)
          == (finished.has(name)
            and (not may_carry or not shared.has(name) or job.carried.has(name)))
      }
  }

  all = read_pictures(album, formats)
  count = all.sum(picture => picture.recipes.size)
  shows_as_many = album.exists(staging.shown) and album.list_names(staging.shown).size == count
  var right = if may_carry or shows_as_many {
    finished_in(album, staging.shown, all)
  } else {
    Map()
  }

  if shows_as_many and right.size == count { return none }

  // This comes first, or a file that the service spoils and then removes could pass for a copy.
  shared = carrying.shared_names(album)
  finished = finished_in(album, staging.staged, all)
  if not may_carry { return Job.remaking(all, finished, shared) }
  right.retain((name, _) => carrying.has_no_other_link(album, name, shared.has(name)))
  Job.carrying_over(all, finished, shared, right)
}

// It shares no more files, but reuses those that an earlier run did.
fn Job.remaking(all: [Picture], take finished: Map<Text, Found>, shared: Set<Text>) -> Job {
  reusable = Set.of(finished.keys())
  finished.retain((name, _) => shared.has(name))
  Job { pictures: all, reusable, carried: finished, carriable: Map(), may_carry: false }
}

// A separate finished copy is reused even if the shown file could be carried.
fn Job.carrying_over(
  all: [Picture],
  finished: Map<Text, Found>,
  shared: Set<Text>,
  carriable: Map<Text, Found>,
) -> Job {
  reusable = Set.of(finished.keys().filter(name => not shared.has(name) or carriable.has(name)))
  var carried = carriable
  carried.retain((name, _) => shared.has(name) or not finished.has(name))
  Job { pictures: all, reusable, carried, carriable, may_carry: true }
}

// Returns the files in `folder` that are exactly the new thumbnails, by name.
fn finished_in(album: io.Folder, folder: Str, all: [Picture]) -> Map<Text, Found> {
  var files = Map<Text, io.Stat>()
  if album.stat(folder)?.kind == :folder {
    for entry in album.list(folder) {
      if entry.stat.kind is :file { files[entry.name] = entry.stat }
    }
  }

  finished = cores.map(all, picture => {
    // The sizes rule out nearly all old thumbnails, without reading their originals.
    candidates =
      picture.recipes.filter(recipe => files.get(recipe.name)?.size == recipe.file_size())
    if candidates.is_empty() { return List<Found>() }
    source = picture.fingerprint(album)
    candidates
      .map(recipe => {
        Found { recipe, source, stat: files.get(recipe.name) else panic("it has a size") }
      })
      .filter(found => found.is_finished_in(album, folder))
  })

  Map.of(finished.flat_map(each_picture => each_picture), found => (found.recipe.name, found))
}

fn Job.recipes(self) -> List<Recipe> { @pictures.flat_map(picture => picture.recipes) }

fn Job.missing_of(self, picture: Picture) -> List<Recipe> {
  picture.recipes.filter(recipe => not @reusable.has(recipe.name) and not @carried.has(recipe.name))
}

// Without the option, what an earlier run carried counts as reused.
pub fn Job.counts(self) -> Counts {
  made = @pictures.sum(picture => @missing_of(picture).size)
  carried = if @may_carry { @carried.size } else { 0 }
  Counts { made, reused: @recipes().size - made - carried, carried }
}

pub fn Job.cost(self, usage: Usage) -> Cost {
  // The room that it asks for covers the blocks of every file that it has yet to write.
  claim result.new - result.carried - result.staged >= @recipes().sum(recipe => {
    if @reusable.has(recipe.name) or @carried.has(recipe.name) {
      0
    } else {
      recipe.file_size().round_up(4096)
    }
  })

  // Space that a carried file still takes isn't counted as freed.
  claim result.freed() + @recipes().sum(recipe => {
    if @carried.has(recipe.name) { recipe.file_size().round_up(4096) } else { 0 }
  }) == usage.shown

  all = @recipes()
  reused = all.filter(recipe => @reusable.has(recipe.name))
  shared =
    all.sum(recipe => if @reusable.has(recipe.name) { saved_by(@carried, recipe) } else { 0 })
  Cost {
    new: space.planned(all),
    shown: usage.shown,
    carried: all.sum(recipe => saved_by(@carried, recipe)),
    staged: if reused.is_empty() { 0 } else { space.planned(reused) - shared },
    carriable: all.sum(recipe => saved_by(@carriable, recipe)),
  }
}

fn saved_by(carried: Map<Text, Found>, recipe: Recipe) -> Int {
  if carried.has(recipe.name) { space.without_name(recipe) } else { 0 }
}

// Expects only the reusable thumbnails to be staged. If this fails, the album still shows its old
// ones. Either way, the staging folder is left for the caller to clear.
pub fn Job.convert(self, album: io.Folder, formats: [Format]) {
  claim before staging.switch(_) { Picture.make never failed and staging.add never failed }
  claim succeeds == (staging.switch returned _)

  // Each picture that the album has now got a thumbnail in each size.
  claim before staging.switch(_) {
    last pictures.read_all(_, sizes) returned current
      and sizes == formats
      and current == @pictures
      and every picture in current { pictures.has_every_size(picture, formats) }
  }

  // No carried file is shown unless it was checked again, and none is given permissions.
  claim before staging.switch(_) {
    Found.check never failed and every _, found in @carried { Found.check(found) returned _ }
  }

  claim before staging.match_thumbnail(_, name) { not @carried.has(name) }

  // That last look at the pictures comes after all the staging, which may take hours.
  claim before pictures.read_all(_) {
    every picture in @pictures { Job.stage(picture: picture) returned _ }
  }

  staging.prepare(album)
  for name, found in @carried {
    if not @reusable.has(name) { found.carry(album) }
  }

  listing = predecessors.list(album)
  _ = cores.map(@pictures, picture => @stage(album, picture, listing.for_picture(picture.name)))
  names = @recipes().map(recipe => recipe.name)
  if Set.of(album.list_names(staging.staged)) != Set.of(names) { fail WronglyStaged {} }
  @match_permissions(album)

  // The carried files are read before the last check, so that it stays short.
  checked = @carried.map((_, found) => (found, found.check(album, not @may_carry, none)))
  if read_pictures(album, formats) != @pictures { fail Changed {} }
  for (found, time) in checked { _ = found.check(album, not @may_carry, time) }
  staging.switch(album)
}

fn Job.match_permissions(self, album: io.Folder) {
  listing = predecessors.list(album)
  for picture in @pictures {
    older = listing.for_picture(picture.name)
    for recipe in picture.recipes {
      if @carried.has(recipe.name) {
        staging.sync_carried(album, recipe.name)
      } else {
        staging.match_thumbnail(album, recipe.name, older, @reusable.has(recipe.name))
      }
    }
  }
}

fn Job.stage(self, album: io.Folder, picture: Picture, older: Predecessors) {
  claim if succeeds {
    every recipe in picture.recipes {
      @reusable.has(recipe.name)
        or @carried.has(recipe.name)
        or staging.add(name: recipe.name) returned _
    }
  }

  claim before staging.add(_, name, _) { not @reusable.has(name) and not @carried.has(name) }
  claim before staging.add(_, name, contents) {
    last Picture.make(source, _, made) returned files
      and source == picture
      and any i, recipe in made {
        picture.recipes.has(recipe) and recipe.name == name and files.get(i) == contents
      }
  }

  recipes = @missing_of(picture)
  if recipes.is_empty() { return }
  for i, file in picture.make(album, recipes) { staging.add(album, recipes[i].name, file, older) }
}
