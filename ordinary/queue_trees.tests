import random
import ../tests/fixtures { any_set_id }

fn any_gate() -> GateId { GateId { set: any_set_id(), gauge: 0 } }

// Checks the links, the balance and the summaries under a node, and returns its queues in order.
fn Forest.checked_queues(self, at: QueueId, parent: QueueId) -> List<QueueId> {
  if at == nil { return [] }
  node = @nodes[at]
  expect node.parent == parent
  expect parent == nil or priority(at) < priority(parent)

  var queues = @checked_queues(node.left, at)
  queues.push(at)
  queues.append(@checked_queues(node.right, at))
  expect queues.min_by(queue => @nodes[queue].ticket) == node.oldest.queue
  expect node.oldest.ticket == @nodes[node.oldest.queue].ticket
  queues
}

fn Forest.height(self, at: QueueId) -> Int {
  if at == nil { 0 } else { 1 + max(@height(@nodes[at].left), @height(@nodes[at].right)) }
}

data Row { queue: QueueId, key: SortKey, ticket: Int }

test "a tree agrees with a plain list that's searched in full" (seed: u64) {
  var rng = random.new(seed)
  var forest = Forest.new()
  var tree = QueueTree.new(any_gate())
  var rows = List<Row>()
  for step in 0..80 {
    queue = u32(1 + rng.below(30))
    key = SortKey { need: rng.below(9) - 4, tag: u64(rng.below(2)) }
    ticket = rng.below(1000) * 80 + step  // They come in any order, and are all different.

    match rows.find_where(row => row.queue == queue) {
      none => {
        forest.insert(edit tree, queue, key, ticket)
        rows.push(Row { queue, key, ticket })
      }
      some(at) if rng.below(2) == 0 => {
        forest.set_ticket(queue, ticket)
        rows[at].ticket = ticket
      }
      some(at) => {
        forest.remove(edit tree, queue)
        _ = rows.remove(at)
      }
    }

    queues = forest.checked_queues(tree.root, nil)
    expect queues.sorted() == rows.map(row => row.queue).sorted()
    expect tree.leftmost == (queues.first() else nil)
    expect tree.is_empty() == rows.is_empty()
    expect forest.oldest(tree) == rows.min_by(row => row.ticket)?.queue

    level = rng.below(11) - 5
    met = rows.filter(row => row.key.need <= level)
    expect forest.has_met(tree, level) == (met.size > 0)
    expect forest.oldest_met(tree, level)?.queue == met.min_by(row => row.ticket)?.queue

    sought = SortKey { need: level, tag: 0 }
    match forest.find(tree, sought) {
      some(found) => expect rows.any(row => row.queue == found and row.key == sought)
      none => expect rows.all(row => row.key != sought)
    }
  }
}

test "a tree stays shallow when its needs arrive in order, or are all the same" {
  var forest = Forest.new(), tree = QueueTree.new(any_gate())
  slope = each(1, -1, 0)
  for n in 1..=10_000 {
    forest.insert(edit tree, u32(n), SortKey { need: n * slope, tag: 0 }, n)
  }

  expect forest.height(tree.root) <= 40
}

type Source = hashed | hashed_twice | splitmix_stream | random_stream

fn Source.numbers(self, start: u64, count: Size) -> List<u64> {
  var state = start, rng = random.new(start)
  List.filled_by(count, n => match self {
    :hashed => splitmix.mix(start + u64(n))
    :hashed_twice => splitmix.mix(splitmix.mix(start + u64(n)))
    :splitmix_stream => splitmix.next(edit state)
    :random_stream => u64(rng.below(Int.max_value()))
  })
}

// The priorities mustn't follow any numbers that a simulation is likely to use for its amounts.
test "a tree stays shallow when its needs come from std's hash or random numbers" {
  var forest = Forest.new(), tree = QueueTree.new(any_gate())
  for at, number in each(Source.all).numbers(start: u64(each(0..3)), count: 10_000) {
    forest.insert(edit tree, u32(at + 1), SortKey { need: number >> 24, tag: 0 }, at)
  }

  expect forest.height(tree.root) <= 40
}
