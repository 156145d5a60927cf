// A dry run, which reports what a real one would do if nothing went wrong.
import io
import ./plan { Candidate }
import ./report { Report }
import ./space { Ledger }
import ./style { Format }
import ./survey

pub fn show(
  library: io.Folder,
  named: [Text],
  formats: [Format],
  budget: Size?,
  may_carry: Bool,
) -> Report {
  claim never uses files except [files.read]

  var ledger = Ledger(budget), report = Report(is_preview: true)
  var waiting = List<Candidate>(), leftovers = 0
  for found in survey.all_albums(library, named, formats, may_carry) {
    ledger.record(found.album, found.usage)
    if found.finding is not :left_out and found.usage is some(usage) { leftovers += usage.staged }
    match found.finding {
      :left_out => {}
      :up_to_date => report.add_up_to_date()
      :unreadable(reason) => report.add_kept(found.album, reason)
      :waiting(cost, _) => waiting.push(Candidate { album: found.album, cost })
    }
  }

  report.add_usage(ledger.used)
  if not ledger.is_room_known() {
    for one in waiting {
      report.add_no_room(one.album, one.afresh().cost.need(), none)
    }

    return report
  }

  // A real run removes all that earlier ones left in its albums, except for what it will reuse.
  empty_room = ledger.room(library) + leftovers
  discarded = plan.to_discard(waiting, empty_room - waiting.sum(one => one.cost.staged))
  waiting = waiting.map(one => if discarded.has(one.album) { one.afresh() } else { one })
  var room = empty_room - waiting.sum(one => one.cost.staged)

  var switched = Set<Text>()
  for one in plan.order(waiting, room) {
    report.add_planned(one.album, one.cost.need(), one.cost.freed())
    switched.add(one.album)
    room += one.cost.gain()
  }

  for one in waiting {
    if not switched.has(one.album) {
      report.add_no_room(one.album, one.afresh().cost.need(), room)
    }
  }

  report
}
