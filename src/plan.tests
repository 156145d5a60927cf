type Blocks = Int where 0 <= it <= 12
type FewAlbums = List<(Blocks, Blocks)> where it.size <= 6

// Each pair is an album's new size and its old one. The albums are named 0, 1 and so on.
fn albums(sizes: [(Blocks, Blocks)]) -> List<Candidate> {
  List.filled_by(sizes.size, i => Candidate {
    album: "{i}",
    cost: Cost { new: sizes[i].0, shown: sizes[i].1 },
  })
}

fn names(chosen: [Candidate]) -> Text { chosen.map(one => one.album).join(" ") }

// Tries every order.
fn most_that_can_switch(waiting: [Candidate], room: Int) -> Int {
  var most = 0
  for one in waiting {
    if one.cost.new - one.cost.carried > room { continue }
    rest = waiting.filter(other => other != one)
    most = max(most, 1 + most_that_can_switch(rest, room - one.cost.new + one.cost.shown))
  }

  most
}

test "the space that one album frees lets a larger one in" {
  expect names(order(albums([(9, 9), (5, 9), (2, 5)]), 2)) == "2 1 0"
  expect names(order(albums([(9, 9), (5, 9), (2, 5)]), 1)) == ""
}

test "an album that needs much for a moment goes before one that keeps it" {
  expect names(order(albums([(3, 0), (10, 9)]), 10)) == "1 0"
}

test "one album that grows a lot gives way to two that grow a little" {
  expect names(order(albums([(10, 2), (4, 1), (4, 1)]), 10)) == "1 2"
}

test "nothing switches in a library that's already over its budget" {
  expect order(albums([(0, 5), (1, 9)]), -1).is_empty()
}

test "no other order switches more albums" (sizes: FewAlbums, room: Blocks, more_room: Blocks) {
  all = albums(sizes)
  expect order(all, room + more_room).size == most_that_can_switch(all, room + more_room)
}

test "no other order switches more albums that carry files over" (
  sizes: FewAlbums,
  carried: [Blocks; 6],
  room: Blocks,
) {
  var all = albums(sizes)
  for i, edit one in all {
    both = carried[i]
    one.cost = Cost { new: one.cost.new + both, shown: one.cost.shown + both, carried: both }
  }

  expect order(all, room).size == most_that_can_switch(all, room)
}

test "staged copies are discarded if their album fits only by carrying files over" {
  copied = Candidate { album: "a", cost: Cost { new: 10, shown: 6, staged: 6, carriable: 6 } }
  expect to_discard([copied], 4).is_empty()
  expect to_discard([copied], 3).keys() == ["a"] and copied.afresh().cost.need() == 4
}

test "carried files that would have to be made aren't discarded along with what's in their way" {
  carrying = Candidate { album: "a", cost: Cost { new: 12, shown: 9, carried: 9, staged: 1 } }
  too_large = Candidate { album: "b", cost: Cost { new: 12, shown: 0, staged: 2 } }
  expect to_discard([carrying, too_large], 0).keys() == ["b"]
  expect to_discard([carrying], 1).keys() == ["a"] and carrying.afresh().cost.need() == 12
}

test "staged thumbnails are discarded if they're in the way" {
  begun = Candidate { album: "begun", cost: Cost { new: 10, staged: 6, shown: 0 } }
  expect to_discard([begun], 4).is_empty()
  expect to_discard([begun], 3).keys() == ["begun"]
  expect to_discard(albums([(5, 0), (5, 0)]) + [begun], 4).keys() == ["begun"]
}

test "a kill costs neither an album nor what was staged" (
  sizes: FewAlbums,
  room: Blocks,
  kill_turn: u8,
  progress: Blocks,
) {
  first = order(albums(sizes), room)
  if first.is_empty() { return }
  done = first[..Int(kill_turn) % first.size]
  interrupted = first[done.size]
  staged = min(progress, interrupted.cost.new)

  var waiting = albums(sizes).filter(one => not done.has(one))
  for edit one in waiting {
    if one == interrupted { one.cost = Cost { ..one.cost, staged } }
  }

  left = room + done.sum(one => one.cost.shown - one.cost.new) - staged
  expect to_discard(waiting, left).is_empty()
  expect done.size + order(waiting, left).size == first.size
}
