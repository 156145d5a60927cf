// Converts the named albums in a library, or all if none is named. What goes wrong in one doesn't
// stop the others.
import io
import ./album
import ./carrying { CannotShare }
import ./pictures { Changed }
import ./plan { Candidate, Cost }
import ./report { Report }
import ./space { Ledger, Usage }
import ./staging
import ./style { Format }
import ./survey { Survey }

// This many rounds in a row that settle no album have got nowhere, even if the albums' sizes have
// changed. A busy album's may never stop changing.
const max_idle_rounds = 3

type Run {
  library: read io.Folder,
  formats: [Format],
  may_carry: Bool,
  ledger: Ledger,
  report: Report,
  // For each album, the number of tries during which it changed, over all its turns.
  spoiled_tries: Map<Text, Int> = Map(),
  // The albums that were refused a link, and go on as they would without `may_carry`.
  refused: Set<Text> = Set(),
}

fn Run.tries_spent(self, name: Str) -> Int { @spoiled_tries.get(name) else 0 }

// How an album's turn ended. One that's `postponed` didn't fit after all, and is planned again
// with what it has staged.
type Turn = settled | postponed(Cost)

pub fn convert(
  library: io.Folder,
  named: [Text],
  formats: [Format],
  budget: Size?,
  may_carry: Bool,
) -> Report {
  claim never uses album.Job.convert except [Run.try_to_switch]
  claim before Ledger.room(ledger, _) { ledger.budget == budget }

  // Nothing is staged until every album is in the ledger, whether or not it can be converted.
  claim before album.Job.convert(_) {
    last survey.all_albums returned surveys and Run.sort_out(surveys: surveys) returned _
  }

  // An album that wasn't named gets no turn and no clean-up, and nothing else changes the disk.
  claim never uses files except [files.read, Run.take_turn, Run.clear]
  claim before Run.take_turn(_, name) { survey.includes(named, name) }
  claim before Run.clear(_, name) { survey.includes(named, name) }

  var run = Run { library, formats, may_carry, ledger: Ledger(budget), report: Report() }
  var waiting = run.sort_out(survey.all_albums(library, named, formats, may_carry))
  is_room_known = run.ledger.is_room_known()
  if is_room_known { waiting = run.switch_all_that_fit(waiting) }

  for one in waiting {
    if one.cost.staged > 0 { run.clear(one.album) }
  }

  room: Int? = if is_room_known { run.ledger.room(library) } else { none }
  for one in waiting {
    run.report.add_no_room(one.album, one.afresh().cost.need(), room)
  }

  run.report
}

// Reports the albums that need no plan, and returns the others. It removes all that earlier runs
// staged and that can't be reused. An album that's left out only has its space recorded.
fn Run.sort_out(edit self, surveys: [Survey]) -> List<Candidate> {
  claim every found in surveys { Ledger.record(album: found.album, usage: found.usage) called }
  claim every one in result {
    any found in surveys { found.album == one.album and found.finding is not :left_out }
  }

  var waiting = List<Candidate>()
  for found in surveys {
    name = found.album
    @ledger.record(name, found.usage)
    may_have_leftovers = found.usage?.staged != 0
    match found.finding {
      :left_out => {}
      :up_to_date => {
        @report.add_up_to_date()
        @clear(name)  // Even with no leftovers, a killed run's switch may still need its sync.
      }
      :unreadable(reason) => {
        @report.add_kept(name, reason)
        if may_have_leftovers { @clear(name) }
      }
      :waiting(cost, reusable) => {
        waiting.push(Candidate { album: name, cost })
        if may_have_leftovers { @clear(name, reusable) }
      }
    }
  }

  waiting
}

spec fn has_album(candidates: [Candidate], name: Str) -> Bool {
  any one in candidates { one.album == name }
}

// Returns the albums that there was no room for.
fn Run.switch_all_that_fit(edit self, take waiting: List<Candidate>) -> List<Candidate> {
  // It gives up only when a fresh plan has room for nothing, and offered each album that's left
  // either a place in that plan or a turn.
  claim if succeeds {
    last Ledger.room returned room
      and last plan.order(offered, allowed) returned planned
      and allowed == room
      and planned.is_empty()
      and every one in result { offered.has(one) or Run.take_turn(name: one.album) called }
  }

  // Finished thumbnails are thrown away only if they're in the way, or their album is done with.
  claim before Run.clear(_, cleared) {
    (last plan.to_discard returned in_the_way and in_the_way.has(cleared))
      or Run.try_while_it_changes(name: cleared) returned :settled
      or Run.try_while_it_changes(name: cleared) failed _
  }

  // It keeps to the albums that it was given.
  claim before Run.take_turn(_, name) { has_album(waiting, name) }
  claim before Run.clear(_, name) { has_album(waiting, name) }
  claim if succeeds {
    every one in result { has_album(old waiting, one.album) }
  }

  // An album that fails or has grown upsets the plan, and so does a disk that fills, so the rest
  // are planned again. If a plan got nowhere, its albums sit out until another does.
  var sitting_out = Set<Text>(), idle_rounds = 0
  loop {
    invariant every name in sitting_out { Run.take_turn(name: name) called }
    invariant every one in waiting { has_album(old waiting, one.album) }

    @discard_what_is_in_the_way(edit waiting)
    eligible = waiting.filter(one => not sitting_out.has(one.album))
    chosen = plan.order(eligible, @ledger.room(@library))
    if chosen.is_empty() { return waiting }
    turns = plan.first_round(chosen)
    prove every one in turns { has_album(old waiting, one.album) }
    refusals = @refused.size
    rest = @take_turns(turns, waiting)
    is_idle = rest.size == waiting.size and @refused.size == refusals
    idle_rounds = if is_idle { idle_rounds + 1 } else { 0 }
    if is_idle and (rest == waiting or idle_rounds >= max_idle_rounds) {
      for one in turns { sitting_out.add(one.album) }
    } else {
      sitting_out = Set()
    }

    waiting = rest
  }
}

fn Run.discard_what_is_in_the_way(edit self, edit waiting: List<Candidate>) {
  discarded = plan.to_discard(waiting, @ledger.room(@library))
  for edit one in waiting {
    if discarded.has(one.album) {
      @clear(one.album)
      one = one.afresh()
    }
  }
}

// Returns the albums that are still waiting. It stops at one that's refused a link, since those
// after it could spend the room that it now needs.
fn Run.take_turns(edit self, turns: [Candidate], waiting: [Candidate]) -> List<Candidate> {
  claim if @refused.size == (old @refused).size {
    every one in turns { Run.take_turn(name: one.album) called }
  }

  claim before Run.clear(_, name) { has_album(turns, name) }

  refusals = @refused.size
  var costs = Map.of(waiting, one => (one.album, one.cost))
  for one in turns {
    spent = @tries_spent(one.album)
    match @take_turn(one.album) {
      :settled => _ = costs.swap_remove(one.album)
      // A try that a change spoiled has staged more than the plan knew of.
      :postponed(cost) if @tries_spent(one.album) > spent => costs[one.album] = cost
      :postponed(cost) if @refused.size != refusals => costs[one.album] = cost
      // What couldn't be discarded isn't counted on again, or the rounds might never end.
      :postponed(cost) => costs[one.album] = Cost {
        ..cost,
        staged: min(cost.staged, one.cost.staged),
      }
    }

    if @refused.size != refusals { break }
  }

  waiting.filter_map(one => costs.get(one.album).map(cost => Candidate { ..one, cost }))
}

spec fn was_opened_as(folder: io.Folder, name: Str) -> Bool {
  any io.Folder.subfolder(_, path) returned opened { path == name and identical(opened, folder) }
}

fn Run.take_turn(edit self, name: Str) -> Turn {
  claim never uses files except [files.read, album.Job.convert, staging.clear]
  claim before album.Job.convert(_, folder) { was_opened_as(folder, name) }
  claim before staging.clear(folder) { was_opened_as(folder, name) }
  claim before Run.clear(_, cleared) { cleared == name }

  turn = @try_while_it_changes(name) catch e {
    @report.add_kept(name, "{e}")
    :settled
  }

  if turn is :settled { @clear(name) }
  turn
}

// An album that changed is tried again at once, before any other can spend the room that it needs.
fn Run.try_while_it_changes(edit self, name: Str) -> Turn {
  // No failure but a change gets another try.
  claim before Run.try_to_switch(_) {
    every Run.try_to_switch failed failure { failure is Changed(_) }
  }

  // It gives up on an album that changes only after a third try.
  claim if fails {
    @tries_spent(name) >= 3 or any Run.try_to_switch failed failure { failure is not Changed(_) }
  }

  while @tries_spent(name) < album.max_tries {
    return @try_to_switch(name) catch e {
      if e is CannotShare(_) { return @give_up_carrying(name) }
      if e is not Changed(_) { fail e }
      @spoiled_tries.increment(name)
      continue
    }
  }

  // If the last change left it unreadable, that's the reason to give.
  _ = album.read_pictures(@library.subfolder(name), @formats)
  fail Changed {}
}

// Its cost without the option is found as the run's first survey would have, which spends no try.
fn Run.give_up_carrying(edit self, name: Str) -> Turn {
  @refused.add(name)
  folder = @library.subfolder(name)
  job = survey.find_job(folder, @formats, may_carry: false) else {
    @report.add_up_to_date()
    return :settled
  }

  :postponed(job.cost(@measure_for(name, folder, job)))
}

// Removes what the job can't reuse, and records the space that the album then takes.
fn Run.measure_for(edit self, name: Str, folder: io.Folder, job: album.Job) -> Usage {
  staging.clear(folder, job.reusable)
  usage = space.measure(folder)
  @ledger.record(name, usage)
  usage
}

// The album is surveyed again, since hours may have passed since the plan was made.
fn Run.try_to_switch(edit self, name: Str) -> Turn {
  claim before album.Job.convert(started, target, _) {
    last album.Job.cost returned needed
      and last Ledger.room(_, asked) returned room
      and identical(asked, target)
      and needed.new - needed.carried - needed.staged <= room
      and last staging.clear(_, kept) returned _
      and identical(kept, started.reusable)
  }

  // An album that fits isn't put off.
  claim if succeeds and result is :postponed(_) {
    last album.Job.cost returned needed
      and last Ledger.room returned room
      and needed.new - needed.carried - needed.staged > room
  }

  claim before Ledger.room(_) {
    last space.measure returned measured and Ledger.record(album: name, usage: measured) called
  }

  // Both sets are in the ledger from the start, in case the old one can't be removed.
  claim before album.Job.convert(_, _, _) {
    last album.Job.cost returned needed
      and last space.measure returned measured
      and last Ledger.record(_, charged, recorded) returned _
      and charged == name
      and recorded == Usage { shown: measured.shown, staged: needed.new - needed.carried }
  }

  folder = @library.subfolder(name)
  job = album.job_for(folder, @formats, @may_carry and not @refused.has(name)) else {
    @report.add_up_to_date()
    return :settled
  }

  usage = @measure_for(name, folder, job)
  cost = job.cost(usage)
  if cost.need() > @ledger.room(folder) { return :postponed(cost) }

  // The space counts as taken until a measurement shows that it's free again.
  @ledger.record(name, Usage { ..usage, staged: cost.new - cost.carried })
  job.convert(folder, @formats) catch CannotShare(e) {
    // A run without the option wouldn't have made this try's other links either.
    staging.clear(folder, job.reusable)
    fail e
  }

  @report.add_switched(name, job.counts())
  :settled
}

// Removes what an album has staged, except for `keep`, and records the space that it now takes.
fn Run.clear(edit self, name: Str, keep: Set<Text> = Set()) {
  claim never uses files except [files.read, staging.clear]
  claim before staging.clear(cleared) { was_opened_as(cleared, name) }

  {
    folder = @library.subfolder(name)
    staging.clear(folder, keep)
    @ledger.record(name, space.measure(folder))
  } catch e {
    @report.add_not_cleared(name, "{e}")
  }
}
