// Orders the albums so that as many as possible switch. An album needs room for its new thumbnails
// while the old ones are still there, and only then gives the old ones' space back.

// These are all in bytes.
pub data Cost {
  new: Size,            // what the album shows after its switch
  shown: Size,          // what it shows now
  carried: Size = 0,    // the part of those two that's the very same files
  staged: Size = 0,     // the part of the rest of `new` that an earlier run has already staged
  carriable: Size = 0,  // what `carried` would be if nothing were staged
} where carried + staged <= new and carriable <= new

pub data Candidate { album: Text, cost: Cost }

pub fn Cost.need(self) -> Size { @new - @carried - @staged }

pub fn Cost.freed(self) -> Int { @shown - @carried }

// How much more room there is after the switch. It's negative if the album grows.
pub fn Cost.gain(self) -> Int { @freed() - @need() }

spec fn room_after(switched: [Candidate], room: Int) -> Int {
  room + switched.sum(one => one.cost.shown + one.cost.staged - one.cost.new)
}

// Returns the albums to switch, in order. Those that are left out keep their old thumbnails.
pub fn order(candidates: [Candidate], room: Int) -> List<Candidate> {
  // Each album fits in the room that those before it leave.
  claim every turn, one in result {
    one.cost.new - one.cost.carried - one.cost.staged <= room_after(result[..turn], room)
  }

  // No album's space is counted twice.
  claim every one: Candidate {
    result.count(other => other == one) <= candidates.count(other => other == one)
  }

  queue = candidates.sorted_by(one => priority(one.cost))
  given_up = give_up_largest(queue, room)
  var chosen = List<Candidate>(), left = room
  for position, one in queue {
    invariant every counted: Candidate {
      chosen.count(other => other == counted) <= queue[..position].count(other => other == counted)
    }

    if one.cost.need() <= left and not given_up.has(position) {
      chosen.push(one)
      left += one.cost.gain()
    }
  }

  chosen
}

// Returns the part of a plan to follow before planning again. The albums that grow spend their room
// for good, so they're chosen only once it's known how much the others have really freed.
pub fn first_round(chosen: [Candidate]) -> List<Candidate> {
  claim result.is_empty() == chosen.is_empty()

  shrinking = chosen.filter(one => one.cost.gain() >= 0)
  if shrinking.is_empty() { chosen } else { shrinking }
}

pub fn Candidate.afresh(self) -> Candidate {
  Candidate { ..self, cost: Cost { ..@cost, staged: 0, carried: @cost.carriable } }
}

// Returns the albums whose staged thumbnails should go, since they only take up room. Those are the
// ones that won't switch. If more albums can switch that way, it's all of them, or all but those
// whose carried files couldn't be carried again.
pub fn to_discard(candidates: [Candidate], room: Int) -> Set<Text> {
  begun = candidates.filter(one => one.cost.staged > 0)
  if begun.is_empty() { return Set() }
  var most = 0, worth_keeping = Set<Text>()
  for kept in [begun, begun.filter(one => one.cost.carried > one.cost.carriable), []] {
    resumed = albums_of(kept)
    chosen = order(
      candidates.map(one => if resumed.has(one.album) { one } else { one.afresh() }),
      room + begun.sum(one => one.cost.staged) - kept.sum(one => one.cost.staged),
    )
    if chosen.size > most {
      most = chosen.size
      worth_keeping = resumed.intersection(albums_of(chosen))
    }
  }

  albums_of(begun).difference(worth_keeping)
}

fn albums_of(candidates: [Candidate]) -> Set<Text> { Set.of(candidates.map(one => one.album)) }

// The albums that shrink go first, from the one that needs least, since each makes room for the
// next. Of those that grow, the ones that give most back go first, while there's room to hold both
// their sets.
fn priority(cost: Cost) -> (Int, Int) {
  if cost.gain() >= 0 { (0, cost.need()) } else { (1, -cost.freed()) }
}

// Returns the positions of the growing albums to leave out. Whenever one doesn't fit, it gives up
// whichever grows most so far. That's Moore and Hodgson's algorithm, which leaves out the fewest.
fn give_up_largest(queue: [Candidate], room: Int) -> Set<Int> {
  var given_up = Set<Int>(), growing = Heap<(Int, Int)>(), left = room
  for position, one in queue {
    fits = one.cost.need() <= left
    gain = one.cost.gain()
    if gain >= 0 {
      if fits { left += gain }
      continue
    }

    left += gain
    growing.push((-gain, position), (a, b) => a > b)
    if not fits {
      (growth, largest) = growing.pop((a, b) => a > b) else panic("one was just added")
      given_up.add(largest)
      left += growth
    }
  }

  given_up
}
