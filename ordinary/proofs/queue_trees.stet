// Why the treaps find the oldest queue whose need is met.
//
// A tree's queues are numbered in order from 1, and the gaps beside them from 0. Each node covers
// a range of gaps, which its two sides divide, so "is under" is a comparison of numbers.

part of queue_trees

// All that other modules' proofs see of a queue.
pub spec data Member { tree: GateId?, need: Int, ticket: Int }

pub spec fn no_member() -> Member { Member { tree: none, need: 0, ticket: 0 } }

pub spec fn Forest.member(self, queue: QueueId) -> Member {
  if queue >= @nodes.size or queue >= @spots.size or @spots[queue].tree is none {
    return no_member()
  }

  Member { tree: @spots[queue].tree, need: @nodes[queue].key.need, ticket: @nodes[queue].ticket }
}

pub spec fn Forest.meets(self, queue: QueueId, tree: GateId, level: Int) -> Bool {
  @member(queue).tree == tree and @member(queue).need <= level
}

pub spec fn Forest.has_none_in(self, tree: GateId) -> Bool {
  every queue: QueueId { @member(queue).tree != tree }
}

pub spec fn Forest.is_unused(self, tree: GateId, ticket: Int) -> Bool {
  ticket < Int.max_value() and every queue: QueueId {
    @member(queue).tree != tree or @member(queue).ticket != ticket
  }
}

pub spec fn Forest.has_members_of(self, before: Forest, changed: QueueId, member: Member) -> Bool {
  every queue: QueueId {
    @member(queue) == if queue == changed { member } else { before.member(queue) }
  }
}

// Whether the only change is to one queue, in one tree.
pub spec fn Forest.has_changed(
  self,
  before: Forest,
  name: GateId,
  queue: QueueId,
  member: Member,
) -> Bool {
  @has_members_of(before, queue, member) and every tree: QueueTree {
    if tree.name != name and before.knows(tree) { @knows(tree) }
  }
}

// Whether a tree's root and leftmost queue are up to date.
pub spec fn Forest.knows(self, tree: QueueTree) -> Bool {
  opaque
  @has_root(tree)
    and if tree.root == nil {
      tree.leftmost == nil
    } else {
      @member(tree.leftmost).tree == tree.name and @spots[tree.leftmost].position == 1
    }
}

pub spec fn Forest.is_valid(self) -> Bool {
  opaque
  @is_shaped() and @is_sorted() and @is_summed_up(nil)
}

// A node lies between the gaps `position - 1` and `position`, and covers those from `low` to
// `high`.
spec data Spot { tree: GateId?, low: Int, position: Int, high: Int }

spec fn no_spot() -> Spot { Spot { tree: none, low: 0, position: 0, high: 0 } }

spec fn Spot.is_below(self, other: Spot) -> Bool {
  (other.low <= @low and @high < other.position) or (other.position <= @low and @high <= other.high)
}

spec fn Forest.is_under(self, queue: QueueId, top: QueueId) -> Bool {
  queue < @spots.size
    and top < @spots.size
    and @spots[queue].tree == @spots[top].tree
    and @spots[top].low < @spots[queue].position <= @spots[top].high
}

spec fn Forest.has_root(self, tree: QueueTree) -> Bool {
  if tree.root == nil { return @has_none_in(tree.name) }
  @member(tree.root).tree == tree.name and @nodes[tree.root].parent == nil
}

// Whether `first` would be the leftmost queue, if it weren't for `leaving`.
spec fn Forest.is_first_but(self, first: QueueId, leaving: QueueId) -> Bool {
  tree = @member(leaving).tree
  if tree is none { return false }
  if first == nil {
    return every queue: QueueId { queue == leaving or @member(queue).tree != tree }
  }

  @member(first).tree == tree
    and @spots[first].position == if @spots[leaving].position == 1 { 2 } else { 1 }
}

spec fn Forest.has_side(self, parent: QueueId, child: QueueId, low: Int, high: Int) -> Bool {
  if child == nil { return low == high }
  child < @nodes.size
    and child < @spots.size
    and parent < @spots.size
    and @nodes[child].parent == parent
    and @spots[child].tree == @spots[parent].tree
    and @spots[child].low == low
    and @spots[child].high == high
}

spec fn Forest.is_shaped(self) -> Bool {
  0 < @nodes.size <= 1 << 32
    and @nodes.size == @spots.size
    and @spots[nil].tree is none
    and @nodes[nil].oldest == Ticketed { ticket: Int.max_value(), queue: nil }
    and are_nested(@spots)
    and @is_wired()
}

// Whether each two nodes of a tree are side by side, or else one is under the other.
spec fn are_nested(spots: [Spot]) -> Bool {
  opaque
  (every spot in spots {
    spot.tree is none or 0 <= spot.low < spot.position <= spot.high
  })
    and every a in 0..spots.size {
      every b in 0..spots.size { a == b or spots[a].fits_with(spots[b]) }
    }
}

spec fn Spot.fits_with(self, other: Spot) -> Bool {
  @tree is none
    or @tree != other.tree
    or @high < other.low
    or other.high < @low
    or @is_below(other)
    or other.is_below(self)
}

// Whether the links agree with the spots.
spec fn Forest.is_wired(self) -> Bool {
  opaque
  every queue: QueueId {
    if @member(queue).tree is not none { @has_sides(queue) and @has_parent(queue) }
  }
}

spec fn Forest.has_sides(self, queue: QueueId) -> Bool {
  if queue >= @nodes.size or queue >= @spots.size { return false }
  (node, spot) = (@nodes[queue], @spots[queue])
  @has_side(queue, node.left, spot.low, spot.position - 1)
    and @has_side(queue, node.right, spot.position, spot.high)
}

spec fn Forest.has_parent(self, queue: QueueId) -> Bool {
  if queue >= @nodes.size or queue >= @spots.size { return false }
  (parent, spot) = (@nodes[queue].parent, @spots[queue])
  if parent == nil {
    return spot.low == 0
      and every other in @spots { other.tree != spot.tree or other.high <= spot.high }
  }

  @member(parent).tree == spot.tree
    and (@nodes[parent].left == queue or @nodes[parent].right == queue)
}

// Whether each tree is in order of need, and has no ticket twice.
spec fn Forest.is_sorted(self) -> Bool {
  opaque
  every a: QueueId {
    if @member(a).tree is not none {
      @member(a).ticket < Int.max_value() and every b: QueueId {
        if @member(a).tree == @member(b).tree and @spots[a].position < @spots[b].position {
          @member(a).need <= @member(b).need and @member(a).ticket != @member(b).ticket
        }
      }
    }
  }
}

// What's known around one node: it's wired to its children and its parent, and they to theirs.
proof fn look_at(forest: Forest, queue: QueueId) {
  require forest.is_shaped()
  claim if forest.member(queue).tree is not none {
    forest.has_sides(queue)
      and forest.has_parent(queue)
      and 0 <= forest.spots[queue].low < forest.spots[queue].position <= forest.spots[queue].high
  }
}

proof fn compare(forest: Forest, a: QueueId, b: QueueId) {
  require forest.is_shaped()
  claim if a != b and a < forest.spots.size and b < forest.spots.size {
    forest.spots[a].fits_with(forest.spots[b])
  }
}

// Whether each node but one has the oldest of its own ticket and its children's oldest.
spec fn Forest.is_summed_up(self, stale: QueueId) -> Bool {
  opaque
  every queue: QueueId {
    if queue != stale and @member(queue).tree is not none { @sums_up(queue) }
  }
}

spec fn Forest.sums_up(self, queue: QueueId) -> Bool {
  node = @nodes.get(queue) else return false
  own = Ticketed { ticket: node.ticket, queue }
  node.left < @nodes.size
    and node.right < @nodes.size
    and node.oldest == older(own, older(@nodes[node.left].oldest, @nodes[node.right].oldest))
}

proof fn other_lists_are_known(before: Forest, after: Forest, name: GateId) {
  require every queue: QueueId {
    if before.member(queue).tree is some(tree) and tree != name {
      after.member(queue).tree == tree
        and after.nodes[queue].parent == before.nodes[queue].parent
        and after.spots[queue] == before.spots[queue]
    } else {
      after.member(queue).tree is none or after.member(queue).tree == name
    }
  }

  claim every tree: QueueTree {
    if tree.name != name and before.knows(tree) { after.knows(tree) }
  }
}

// With no ties, it doesn't matter in which order the oldest of several is found.
spec fn is_apart(a: Ticketed, b: Ticketed) -> Bool { a == b or a.ticket != b.ticket }

spec fn Forest.is_real(self, found: Ticketed, tree: GateId) -> Bool {
  found == Ticketed { ticket: Int.max_value(), queue: nil }
    or (@member(found.queue).tree == tree and @member(found.queue).ticket == found.ticket)
}

proof fn real_tickets_are_apart(forest: Forest, tree: GateId) {
  require forest.is_valid()
  claim every a: Ticketed {
    every b: Ticketed {
      if forest.is_real(a, tree) and forest.is_real(b, tree) { is_apart(a, b) }
    }
  }
}

proof fn oldest_regroups(
  forest: Forest,
  tree: GateId,
  a: QueueId,
  b: QueueId,
  x: QueueId,
  y: QueueId,
  z: QueueId,
) {
  require forest.is_valid(), forest.member(a).tree == tree, forest.member(b).tree == tree
  require every top in [x, y, z] { top == nil or forest.member(top).tree == tree }
  claim x < forest.nodes.size and y < forest.nodes.size and z < forest.nodes.size
  claim regroups(
    Ticketed { ticket: forest.nodes[a].ticket, queue: a },
    Ticketed { ticket: forest.nodes[b].ticket, queue: b },
    forest.nodes[x].oldest,
    forest.nodes[y].oldest,
    forest.nodes[z].oldest,
  )

  summaries_are_right(forest)
  real_tickets_are_apart(forest, tree)
}

// Whether the tree ((x a y) b z) has the same oldest as (x a (y b z)).
spec fn regroups(a: Ticketed, b: Ticketed, x: Ticketed, y: Ticketed, z: Ticketed) -> Bool {
  older(b, older(older(a, older(x, y)), z)) == older(a, older(x, older(b, older(y, z))))
}

spec fn Forest.differs_only_in_oldest(self, before: Forest) -> Bool {
  @spots == before.spots
    and @nodes.size == before.nodes.size
    and every queue, node in @nodes { node == Node { ..before.nodes[queue], oldest: node.oldest } }
}

spec fn Forest.has_true_oldest(self, top: QueueId) -> Bool {
  top < @nodes.size
    and @is_under(@nodes[top].oldest.queue, top)
    and @member(@nodes[top].oldest.queue).ticket == @nodes[top].oldest.ticket
}

proof fn oldest_is_right(forest: Forest, top: QueueId) {
  require forest.is_valid(), forest.member(top).tree is not none
  decreases forest.spots[top].high - forest.spots[top].low
  claim forest.has_true_oldest(top)
  claim every queue: QueueId {
    if forest.is_under(queue, top) {
      forest.nodes[top].oldest.ticket <= forest.member(queue).ticket
    }
  }

  if forest.nodes[top].left != nil { oldest_is_right(forest, forest.nodes[top].left) }
  if forest.nodes[top].right != nil { oldest_is_right(forest, forest.nodes[top].right) }
}

proof fn summaries_are_right(forest: Forest) {
  require forest.is_valid()
  claim every top: QueueId {
    if forest.member(top).tree is not none { forest.has_true_oldest(top) }
  } by {
    oldest_is_right(forest, top)
  }
}

// Whether a search for a key has come down to `at`, which covers the gaps from `low` to `high`.
spec fn Forest.leads_to(
  self,
  tree: QueueTree,
  key: SortKey,
  parent: QueueId,
  at: QueueId,
  low: Int,
  high: Int,
) -> Bool {
  (if parent == nil {
    at == tree.root and low == 0 and high == if at == nil { 0 } else { @spots.get(at)?.high else 0 }
  } else {
    @member(parent).tree == tree.name
      and if key.is_before(@nodes[parent].key) {
        at == @nodes[parent].left
          and low == @spots[parent].low
          and high == @spots[parent].position - 1
      } else {
        at == @nodes[parent].right
          and low == @spots[parent].position
          and high == @spots[parent].high
      }
  })
    and every queue: QueueId {
      if @member(queue).tree == tree.name {
        (@spots[queue].position > low or @member(queue).need <= key.need)
          and (@spots[queue].position <= high or @member(queue).need >= key.need)
      }
    }
}

// Whether the only change is that the nodes above `at` have been told of a new queue.
spec fn Forest.has_marked_path(
  self,
  before: Forest,
  tree: GateId,
  own: Ticketed,
  at: QueueId,
  low: Int,
  high: Int,
) -> Bool {
  @spots == before.spots
    and @nodes.size == before.nodes.size == @spots.size
    and every queue, node in @nodes {
      (was, spot) = (before.nodes[queue], @spots[queue])
      is_above = queue != at and spot.tree == tree and spot.low <= low and high <= spot.high
      node == if is_above { Node { ..was, oldest: older(was.oldest, own) } } else { was }
    }
}

// The spots once a leaf has split a gap in two.
spec fn with_leaf(spots: [Spot], tree: GateId, queue: QueueId, gap: Int) -> [Spot] {
  opaque

  claim result.size == max(spots.size, queue + 1)
  claim every at, spot in result { spot == spot_with_leaf(spots, tree, queue, gap, at) }

  range_list(0, max(spots.size, queue + 1)).map(at => spot_with_leaf(spots, tree, queue, gap, at))
}

spec fn spot_with_leaf(spots: [Spot], tree: GateId, queue: QueueId, gap: Int, at: Int) -> Spot {
  if at == queue {
    return Spot { tree, low: gap, position: gap + 1, high: gap + 1 }
  }

  if not 0 <= at < spots.size { return no_spot() }
  spot = spots[at]
  if spot.tree != tree { return spot }
  Spot {
    tree,
    low: spot.low + Int(spot.low > gap),
    position: spot.position + Int(spot.position > gap),
    high: spot.high + Int(spot.high >= gap),
  }
}

// The spots once a node has gone, and the gaps beside it have become one.
spec fn without_node(spots: [Spot], queue: QueueId) -> [Spot] {
  if queue >= spots.size { return spots }
  gone = spots[queue]
  spots
    .map(spot => if spot.tree != gone.tree {
      spot
    } else {
      Spot {
        tree: spot.tree,
        low: spot.low - Int(spot.low >= gone.position),
        position: spot.position - Int(spot.position >= gone.position),
        high: spot.high - Int(spot.high >= gone.position),
      }
    })
    .with_item_at(queue, no_spot())
}

spec fn rotated(spots: [Spot], queue: QueueId, parent: QueueId) -> [Spot] {
  if queue >= spots.size or parent >= spots.size { return spots }
  (child, top) = (spots[queue], spots[parent])
  lowered = if child.position < top.position {
    Spot { ..top, low: child.position }
  } else {
    Spot { ..top, high: child.position - 1 }
  }

  spots
    .with_item_at(parent, lowered)
    .with_item_at(queue, Spot { ..child, low: top.low, high: top.high })
}

proof fn leaf_is_nested(spots: [Spot], tree: GateId, queue: QueueId, gap: Int) {
  require are_nested(spots), gap >= 0, queue >= spots.size or spots[queue].tree is none
  claim are_nested(with_leaf(spots, tree, queue, gap))
}

proof fn rest_are_nested(spots: [Spot], queue: QueueId) {
  require are_nested(spots), queue < spots.size, spots[queue].tree is not none
  require spots[queue].low == spots[queue].position - 1
    or spots[queue].high == spots[queue].position
  claim are_nested(without_node(spots, queue))
}

proof fn rotation_is_nested(spots: [Spot], queue: QueueId, parent: QueueId) {
  require are_nested(spots), queue < spots.size, parent < spots.size
  require spots[queue].tree is not none, spots[queue].tree == spots[parent].tree
  require (spots[queue].low == spots[parent].low
      and spots[queue].high == spots[parent].position - 1)
    or (spots[queue].low == spots[parent].position and spots[queue].high == spots[parent].high)
  claim are_nested(rotated(spots, queue, parent))
}

// Whether a node, its parent, its grandparent and its children are wired, and all different.
spec fn Forest.can_rotate(self, queue: QueueId) -> Bool {
  if @member(queue).tree is none { return false }
  Node { parent, left, right, .. } = @nodes[queue]
  if @member(parent).tree != @member(queue).tree { return false }
  top = @nodes[parent].parent
  @has_sides(queue)
    and @has_sides(parent)
    and @has_parent(queue)
    and @has_parent(parent)
    and parent != nil
    and parent != queue
    and top != queue
    and top != parent
    and left != queue
    and left != parent
    and right != queue
    and right != parent
    and (top == nil or (top != left and top != right and @has_sides(top)))
}

proof fn has_a_parent(forest: Forest, tree: QueueTree, queue: QueueId) {
  require forest.is_valid(),
    forest.has_root(tree),
    forest.member(queue).tree == tree.name,
    queue != tree.root
  claim forest.can_rotate(queue)
  claim (forest.nodes[forest.nodes[queue].parent].parent == nil)
    == (forest.nodes[queue].parent == tree.root)

  look_at(forest, queue)
}

// Whether a node is as a rotation of `queue` leaves it.
spec fn Forest.is_rotated_at(self, before: Forest, queue: QueueId, at: QueueId) -> Bool {
  child = before.nodes.get(queue) else return false
  parent = child.parent
  top = before.nodes.get(parent) else return false
  was = before.nodes.get(at) else return true
  node = @nodes.get(at) else return false
  is_left = top.left == queue
  middle = if is_left { child.right } else { child.left }
  node.key == was.key
    and node.ticket == was.ticket
    and node.parent
      == (if at == queue {
        top.parent
      } else if at == parent {
        queue
      } else if at == middle and at != nil {
        parent
      } else {
        was.parent
      })
    and node.left
      == (if at == queue and not is_left {
        parent
      } else if at == parent and is_left {
        middle
      } else if at == top.parent and at != nil and was.left == parent {
        queue
      } else {
        was.left
      })
    and node.right
      == (if at == queue and is_left {
        parent
      } else if at == parent and not is_left {
        middle
      } else if at == top.parent and at != nil and was.left != parent {
        queue
      } else {
        was.right
      })
    and if at == parent {
      @sums_up(parent)
    } else {
      node.oldest == if at == queue { top.oldest } else { was.oldest }
    }
}

proof fn rotation_keeps_all(before: Forest, after: Forest, name: GateId, queue: QueueId) {
  require before.is_valid(), before.member(queue).tree == name, before.can_rotate(queue)
  require after.spots == rotated(before.spots, queue, before.nodes[queue].parent)
  require after.nodes.size == before.nodes.size,
    every at: QueueId { after.is_rotated_at(before, queue, at) }
  claim after.is_valid() and after.has_changed(before, name, queue, before.member(queue))

  Node { parent, left, right, .. } = before.nodes[queue]
  top = before.nodes[parent]
  look_at(before, queue)
  look_at(before, parent)
  rotation_is_nested(before.spots, queue, parent)
  prove after.has_members_of(before, queue, before.member(queue))
  prove after.is_rotated_at(before, queue, queue) and after.is_rotated_at(before, queue, parent)
  prove every at: QueueId {
    if after.member(at).tree is not none { after.has_sides(at) }
  } by {
    look_at(before, at)
  }

  prove every at: QueueId {
    if after.member(at).tree is not none { after.has_parent(at) }
  } by {
    look_at(before, at)
  }

  prove after.is_shaped()
  prove after.is_sorted()
  prove before.sums_up(queue) and before.sums_up(parent)
  prove after.sums_up(queue) by {
    if top.left == queue {
      oldest_regroups(before, name, queue, parent, left, right, top.right)
    } else {
      oldest_regroups(before, name, parent, queue, top.left, left, right)
    }
  }

  prove every at: QueueId {
    if after.member(at).tree is not none { after.sums_up(at) }
  } by {
    look_at(before, at)
  }

  other_lists_are_known(before, after, name)
}
