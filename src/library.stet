// Converts all the albums in a library. What goes wrong in one doesn't stop the others.
import io
import ./album
import ./plan { Candidate, Cost }
import ./report { Report }
import ./space { Ledger, Usage }
import ./staging
import ./style { Format }

type Run { library: read io.Folder, formats: [Format], ledger: Ledger, report: Report }

// How an album's turn ended. One that's `postponed` didn't fit after all, and is planned again.
type Turn = settled | postponed(Cost)

pub fn convert(library: io.Folder, formats: [Format], budget: Size) -> Report {
  var run = Run { library, formats, ledger: Ledger(budget), report: Report() }
  var waiting = List<Candidate>()
  for name in album_names(library) {
    if run.survey(name) is some(cost) { waiting.push(Candidate { album: name, cost }) }
  }

  discarded = plan.to_discard(waiting, run.ledger.room(library))
  for edit one in waiting {
    if discarded.has(one.album) {
      run.clear(one.album)
      one = one.afresh()
    }
  }

  // An album that fails upsets the plan, so the rest are planned again until that stops helping.
  loop {
    count = waiting.size
    waiting = run.follow_plan(waiting)
    if waiting.size == count { break }
  }

  for one in waiting {
    if one.cost.staged > 0 { run.clear(one.album) }
  }

  room = run.ledger.room(library)
  for one in waiting { run.report.add_no_room(one.album, one.cost.new, room) }
  run.report
}

// A link is listed so that it gets reported, though it's never followed.
fn album_names(library: io.Folder) -> List<Text> {
  library.list()
    .filter(entry => entry.stat.kind is :folder | :link and not entry.name.starts_with("."))
    .map(entry => entry.name)
}

// Returns an album's cost if it has to be switched, and otherwise reports it.
fn Run.survey(edit self, name: Str) -> Cost? {
  {
    folder = @library.subfolder(name)
    usage = space.measure(folder)
    @ledger.record(name, usage)
    if album.survey(folder, @formats) is some(job) {
      if usage.staged > 0 { @clear(name, job.reusable) }
      return job.cost(usage)
    }

    @report.add_up_to_date()
  } catch e {
    @report.add_kept(name, "{e}")
  }

  @clear(name)
  none
}

// Returns the albums that are still waiting.
fn Run.follow_plan(edit self, waiting: [Candidate]) -> List<Candidate> {
  var costs = Map.of(waiting, one => (one.album, one.cost))
  for one in plan.order(waiting, @ledger.room(@library)) {
    match @take_turn(one.album) {
      :settled => _ = costs.swap_remove(one.album)
      :postponed(cost) => costs[one.album] = cost
    }
  }

  waiting.filter_map(one => costs.get(one.album).map(cost => Candidate { ..one, cost }))
}

fn Run.take_turn(edit self, name: Str) -> Turn {
  turn = @try_to_switch(name) catch e {
    @report.add_kept(name, "{e}")
    :settled
  }

  @clear(name)
  turn
}

// The album is surveyed again, since hours may have passed since the plan was made.
fn Run.try_to_switch(edit self, name: Str) -> Turn {
  folder = @library.subfolder(name)
  job = album.survey(folder, @formats) else {
    @report.add_up_to_date()
    return :settled
  }

  staging.clear(folder, job.reusable)
  usage = space.measure(folder)
  @ledger.record(name, usage)
  cost = job.cost(usage)
  if cost.need() > @ledger.room(folder) { return :postponed(Cost { ..cost, staged: 0 }) }

  // The space counts as taken until a measurement shows that it's free again.
  @ledger.record(name, Usage { ..usage, staged: cost.new })
  job.convert(folder, @formats)
  @report.add_switched(name, job.missing().size, job.reusable.size)
  :settled
}

// Removes what an album has staged, except for `keep`, and records the space that it now takes.
fn Run.clear(edit self, name: Str, keep: Set<Text> = Set()) {
  {
    folder = @library.subfolder(name)
    staging.clear(folder, keep)
    @ledger.record(name, space.measure(folder))
  } catch e {
    @report.add_not_cleared(name, "{e}")
  }
}
