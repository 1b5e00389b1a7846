// Why the treaps find the oldest entry whose need is met.
//
// A list's entries are numbered in order from 1, and the gaps beside them from 0. Each node covers
// a range of gaps, which its two sides divide, so "is under" is a comparison of numbers.

part of wait_lists

// All that other modules' proofs see of an entry.
pub spec data Member { list: GateId?, need: Int, ticket: Int }

pub spec fn no_member() -> Member { Member { list: none, need: 0, ticket: 0 } }

pub spec fn Forest.member(self, entry: Entry) -> Member {
  if entry >= @nodes.size or entry >= @spots.size or @spots[entry].list is none {
    return no_member()
  }

  Member { list: @spots[entry].list, need: @nodes[entry].key.need, ticket: @nodes[entry].ticket }
}

pub spec fn Forest.meets(self, entry: Entry, list: GateId, level: Int) -> Bool {
  @member(entry).list == list and @member(entry).need <= level
}

pub spec fn Forest.has_none_in(self, list: GateId) -> Bool {
  every entry: Entry { @member(entry).list != list }
}

pub spec fn Forest.is_unused(self, list: GateId, ticket: Int) -> Bool {
  ticket < Int.max_value() and every entry: Entry {
    @member(entry).list != list or @member(entry).ticket != ticket
  }
}

pub spec fn Forest.has_members_of(self, before: Forest, changed: Entry, member: Member) -> Bool {
  every entry: Entry {
    @member(entry) == if entry == changed { member } else { before.member(entry) }
  }
}

// Whether the only change is to one entry, in one list.
pub spec fn Forest.has_changed(
  self,
  before: Forest,
  name: GateId,
  entry: Entry,
  member: Member,
) -> Bool {
  @has_members_of(before, entry, member) and every list: WaitList {
    if list.name != name and before.knows(list) { @knows(list) }
  }
}

// Whether a list's root and leftmost entry are up to date.
pub spec fn Forest.knows(self, list: WaitList) -> Bool {
  opaque
  @has_root(list)
    and if list.root == nil {
      list.leftmost == nil
    } else {
      @member(list.leftmost).list == list.name and @spots[list.leftmost].position == 1
    }
}

pub spec fn Forest.is_valid(self) -> Bool {
  opaque
  @is_shaped() and @is_sorted() and @is_summed_up(nil)
}

// A node lies between the gaps `position - 1` and `position`, and covers those from `low` to
// `high`.
spec data Spot { list: GateId?, low: Int, position: Int, high: Int }

spec fn no_spot() -> Spot { Spot { list: none, low: 0, position: 0, high: 0 } }

spec fn Spot.is_below(self, other: Spot) -> Bool {
  (other.low <= @low and @high < other.position) or (other.position <= @low and @high <= other.high)
}

spec fn Forest.is_under(self, entry: Entry, top: Entry) -> Bool {
  entry < @spots.size
    and top < @spots.size
    and @spots[entry].list == @spots[top].list
    and @spots[top].low < @spots[entry].position <= @spots[top].high
}

spec fn Forest.has_root(self, list: WaitList) -> Bool {
  if list.root == nil { return @has_none_in(list.name) }
  @member(list.root).list == list.name and @nodes[list.root].parent == nil
}

// Whether `first` would be the leftmost entry, if it weren't for `leaving`.
spec fn Forest.is_first_but(self, first: Entry, leaving: Entry) -> Bool {
  list = @member(leaving).list
  if list is none { return false }
  if first == nil {
    return every entry: Entry { entry == leaving or @member(entry).list != list }
  }

  @member(first).list == list
    and @spots[first].position == if @spots[leaving].position == 1 { 2 } else { 1 }
}

spec fn Forest.has_side(self, parent: Entry, child: Entry, low: Int, high: Int) -> Bool {
  if child == nil { return low == high }
  child < @nodes.size
    and child < @spots.size
    and parent < @spots.size
    and @nodes[child].parent == parent
    and @spots[child].list == @spots[parent].list
    and @spots[child].low == low
    and @spots[child].high == high
}

spec fn Forest.is_shaped(self) -> Bool {
  0 < @nodes.size <= 1 << 32
    and @nodes.size == @spots.size
    and @spots[nil].list is none
    and @nodes[nil].oldest == Ticketed { ticket: Int.max_value(), entry: nil }
    and are_nested(@spots)
    and @is_wired()
}

// Whether each two nodes of a list are side by side, or else one is under the other.
spec fn are_nested(spots: [Spot]) -> Bool {
  opaque
  (every spot in spots {
    spot.list is none or 0 <= spot.low < spot.position <= spot.high
  })
    and every a in 0..spots.size {
      every b in 0..spots.size { a == b or spots[a].fits_with(spots[b]) }
    }
}

spec fn Spot.fits_with(self, other: Spot) -> Bool {
  @list is none
    or @list != other.list
    or @high < other.low
    or other.high < @low
    or @is_below(other)
    or other.is_below(self)
}

// Whether the links agree with the spots.
spec fn Forest.is_wired(self) -> Bool {
  opaque
  every entry: Entry {
    if @member(entry).list is not none { @has_sides(entry) and @has_parent(entry) }
  }
}

spec fn Forest.has_sides(self, entry: Entry) -> Bool {
  if entry >= @nodes.size or entry >= @spots.size { return false }
  (node, spot) = (@nodes[entry], @spots[entry])
  @has_side(entry, node.left, spot.low, spot.position - 1)
    and @has_side(entry, node.right, spot.position, spot.high)
}

spec fn Forest.has_parent(self, entry: Entry) -> Bool {
  if entry >= @nodes.size or entry >= @spots.size { return false }
  (parent, spot) = (@nodes[entry].parent, @spots[entry])
  if parent == nil {
    return spot.low == 0
      and every other in @spots { other.list != spot.list or other.high <= spot.high }
  }

  @member(parent).list == spot.list
    and (@nodes[parent].left == entry or @nodes[parent].right == entry)
}

// Whether each list is in order of need, and has no ticket twice.
spec fn Forest.is_sorted(self) -> Bool {
  opaque
  every a: Entry {
    if @member(a).list is not none {
      @member(a).ticket < Int.max_value() and every b: Entry {
        if @member(a).list == @member(b).list and @spots[a].position < @spots[b].position {
          @member(a).need <= @member(b).need and @member(a).ticket != @member(b).ticket
        }
      }
    }
  }
}

// What's known around one node: it's wired to its children and its parent, and they to theirs.
proof fn look_at(forest: Forest, entry: Entry) {
  require forest.is_shaped()
  claim if forest.member(entry).list is not none {
    forest.has_sides(entry)
      and forest.has_parent(entry)
      and 0 <= forest.spots[entry].low < forest.spots[entry].position <= forest.spots[entry].high
  }
}

proof fn compare(forest: Forest, a: Entry, b: Entry) {
  require forest.is_shaped()
  claim if a != b and a < forest.spots.size and b < forest.spots.size {
    forest.spots[a].fits_with(forest.spots[b])
  }
}

// Whether each node but one has the oldest of its own ticket and its children's oldest.
spec fn Forest.is_summed_up(self, stale: Entry) -> Bool {
  opaque
  every entry: Entry {
    if entry != stale and @member(entry).list is not none { @sums_up(entry) }
  }
}

spec fn Forest.sums_up(self, entry: Entry) -> Bool {
  node = @nodes.get(entry) else return false
  own = Ticketed { ticket: node.ticket, entry }
  node.left < @nodes.size
    and node.right < @nodes.size
    and node.oldest == older(own, older(@nodes[node.left].oldest, @nodes[node.right].oldest))
}

proof fn other_lists_are_known(before: Forest, after: Forest, name: GateId) {
  require every entry: Entry {
    if before.member(entry).list is some(list) and list != name {
      after.member(entry).list == list
        and after.nodes[entry].parent == before.nodes[entry].parent
        and after.spots[entry] == before.spots[entry]
    } else {
      after.member(entry).list is none or after.member(entry).list == name
    }
  }

  claim every list: WaitList {
    if list.name != name and before.knows(list) { after.knows(list) }
  }
}

// With no ties, it doesn't matter in which order the oldest of several is found.
spec fn is_apart(a: Ticketed, b: Ticketed) -> Bool { a == b or a.ticket != b.ticket }

spec fn Forest.is_real(self, found: Ticketed, list: GateId) -> Bool {
  found == Ticketed { ticket: Int.max_value(), entry: nil }
    or (@member(found.entry).list == list and @member(found.entry).ticket == found.ticket)
}

proof fn real_tickets_are_apart(forest: Forest, list: GateId) {
  require forest.is_valid()
  claim every a: Ticketed {
    every b: Ticketed {
      if forest.is_real(a, list) and forest.is_real(b, list) { is_apart(a, b) }
    }
  }
}

proof fn oldest_regroups(
  forest: Forest,
  list: GateId,
  a: Entry,
  b: Entry,
  x: Entry,
  y: Entry,
  z: Entry,
) {
  require forest.is_valid(), forest.member(a).list == list, forest.member(b).list == list
  require every top in [x, y, z] { top == nil or forest.member(top).list == list }
  claim x < forest.nodes.size and y < forest.nodes.size and z < forest.nodes.size
  claim regroups(
    Ticketed { ticket: forest.nodes[a].ticket, entry: a },
    Ticketed { ticket: forest.nodes[b].ticket, entry: b },
    forest.nodes[x].oldest,
    forest.nodes[y].oldest,
    forest.nodes[z].oldest,
  )

  summaries_are_right(forest)
  real_tickets_are_apart(forest, list)
}

// Whether the tree ((x a y) b z) has the same oldest as (x a (y b z)).
spec fn regroups(a: Ticketed, b: Ticketed, x: Ticketed, y: Ticketed, z: Ticketed) -> Bool {
  older(b, older(older(a, older(x, y)), z)) == older(a, older(x, older(b, older(y, z))))
}

spec fn Forest.differs_only_in_oldest(self, before: Forest) -> Bool {
  @spots == before.spots
    and @nodes.size == before.nodes.size
    and every entry, node in @nodes { node == Node { ..before.nodes[entry], oldest: node.oldest } }
}

spec fn Forest.has_true_oldest(self, top: Entry) -> Bool {
  top < @nodes.size
    and @is_under(@nodes[top].oldest.entry, top)
    and @member(@nodes[top].oldest.entry).ticket == @nodes[top].oldest.ticket
}

proof fn oldest_is_right(forest: Forest, top: Entry) {
  require forest.is_valid(), forest.member(top).list is not none
  decreases forest.spots[top].high - forest.spots[top].low
  claim forest.has_true_oldest(top)
  claim every entry: Entry {
    if forest.is_under(entry, top) {
      forest.nodes[top].oldest.ticket <= forest.member(entry).ticket
    }
  }

  if forest.nodes[top].left != nil { oldest_is_right(forest, forest.nodes[top].left) }
  if forest.nodes[top].right != nil { oldest_is_right(forest, forest.nodes[top].right) }
}

proof fn summaries_are_right(forest: Forest) {
  require forest.is_valid()
  claim every top: Entry {
    if forest.member(top).list is not none { forest.has_true_oldest(top) }
  } by {
    oldest_is_right(forest, top)
  }
}

// Whether a search for a key has come down to `at`, which covers the gaps from `low` to `high`.
spec fn Forest.leads_to(
  self,
  list: WaitList,
  key: SortKey,
  parent: Entry,
  at: Entry,
  low: Int,
  high: Int,
) -> Bool {
  (if parent == nil {
    at == list.root and low == 0 and high == if at == nil { 0 } else { @spots.get(at)?.high else 0 }
  } else {
    @member(parent).list == list.name
      and if key.is_before(@nodes[parent].key) {
        at == @nodes[parent].left
          and low == @spots[parent].low
          and high == @spots[parent].position - 1
      } else {
        at == @nodes[parent].right
          and low == @spots[parent].position
          and high == @spots[parent].high
      }
  })
    and every entry: Entry {
      if @member(entry).list == list.name {
        (@spots[entry].position > low or @member(entry).need <= key.need)
          and (@spots[entry].position <= high or @member(entry).need >= key.need)
      }
    }
}

// Whether the only change is that the nodes above `at` have been told of a new entry.
spec fn Forest.has_marked_path(
  self,
  before: Forest,
  list: GateId,
  own: Ticketed,
  at: Entry,
  low: Int,
  high: Int,
) -> Bool {
  @spots == before.spots
    and @nodes.size == before.nodes.size == @spots.size
    and every entry, node in @nodes {
      (was, spot) = (before.nodes[entry], @spots[entry])
      is_above = entry != at and spot.list == list and spot.low <= low and high <= spot.high
      node == if is_above { Node { ..was, oldest: older(was.oldest, own) } } else { was }
    }
}

// The spots once a leaf has split a gap in two.
spec fn with_leaf(spots: [Spot], list: GateId, entry: Entry, gap: Int) -> [Spot] {
  opaque

  claim result.size == max(spots.size, entry + 1)
  claim every at, spot in result { spot == spot_with_leaf(spots, list, entry, gap, at) }

  range_list(0, max(spots.size, entry + 1)).map(at => spot_with_leaf(spots, list, entry, gap, at))
}

spec fn spot_with_leaf(spots: [Spot], list: GateId, entry: Entry, gap: Int, at: Int) -> Spot {
  if at == entry {
    return Spot { list, low: gap, position: gap + 1, high: gap + 1 }
  }

  if not 0 <= at < spots.size { return no_spot() }
  spot = spots[at]
  if spot.list != list { return spot }
  Spot {
    list,
    low: spot.low + Int(spot.low > gap),
    position: spot.position + Int(spot.position > gap),
    high: spot.high + Int(spot.high >= gap),
  }
}

// The spots once a node has gone, and the gaps beside it have become one.
spec fn without_node(spots: [Spot], entry: Entry) -> [Spot] {
  if entry >= spots.size { return spots }
  gone = spots[entry]
  spots
    .map(spot => if spot.list != gone.list {
      spot
    } else {
      Spot {
        list: spot.list,
        low: spot.low - Int(spot.low >= gone.position),
        position: spot.position - Int(spot.position >= gone.position),
        high: spot.high - Int(spot.high >= gone.position),
      }
    })
    .with_item_at(entry, no_spot())
}

spec fn rotated(spots: [Spot], entry: Entry, parent: Entry) -> [Spot] {
  if entry >= spots.size or parent >= spots.size { return spots }
  (child, top) = (spots[entry], spots[parent])
  lowered = if child.position < top.position {
    Spot { ..top, low: child.position }
  } else {
    Spot { ..top, high: child.position - 1 }
  }

  spots
    .with_item_at(parent, lowered)
    .with_item_at(entry, Spot { ..child, low: top.low, high: top.high })
}

proof fn leaf_is_nested(spots: [Spot], list: GateId, entry: Entry, gap: Int) {
  require are_nested(spots), gap >= 0, entry >= spots.size or spots[entry].list is none
  claim are_nested(with_leaf(spots, list, entry, gap))
}

proof fn rest_are_nested(spots: [Spot], entry: Entry) {
  require are_nested(spots), entry < spots.size, spots[entry].list is not none
  require spots[entry].low == spots[entry].position - 1
    or spots[entry].high == spots[entry].position
  claim are_nested(without_node(spots, entry))
}

proof fn rotation_is_nested(spots: [Spot], entry: Entry, parent: Entry) {
  require are_nested(spots), entry < spots.size, parent < spots.size
  require spots[entry].list is not none, spots[entry].list == spots[parent].list
  require (spots[entry].low == spots[parent].low
      and spots[entry].high == spots[parent].position - 1)
    or (spots[entry].low == spots[parent].position and spots[entry].high == spots[parent].high)
  claim are_nested(rotated(spots, entry, parent))
}

// Whether a node, its parent, its grandparent and its children are wired, and all different.
spec fn Forest.can_rotate(self, entry: Entry) -> Bool {
  if @member(entry).list is none { return false }
  Node { parent, left, right, .. } = @nodes[entry]
  if @member(parent).list != @member(entry).list { return false }
  top = @nodes[parent].parent
  @has_sides(entry)
    and @has_sides(parent)
    and @has_parent(entry)
    and @has_parent(parent)
    and parent != nil
    and parent != entry
    and top != entry
    and top != parent
    and left != entry
    and left != parent
    and right != entry
    and right != parent
    and (top == nil or (top != left and top != right and @has_sides(top)))
}

proof fn has_a_parent(forest: Forest, list: WaitList, entry: Entry) {
  require forest.is_valid(),
    forest.has_root(list),
    forest.member(entry).list == list.name,
    entry != list.root
  claim forest.can_rotate(entry)
  claim (forest.nodes[forest.nodes[entry].parent].parent == nil)
    == (forest.nodes[entry].parent == list.root)

  look_at(forest, entry)
}

// Whether a node is as a rotation of `entry` leaves it.
spec fn Forest.is_rotated_at(self, before: Forest, entry: Entry, at: Entry) -> Bool {
  child = before.nodes.get(entry) else return false
  parent = child.parent
  top = before.nodes.get(parent) else return false
  was = before.nodes.get(at) else return true
  node = @nodes.get(at) else return false
  is_left = top.left == entry
  middle = if is_left { child.right } else { child.left }
  node.key == was.key
    and node.ticket == was.ticket
    and node.parent
      == (if at == entry {
        top.parent
      } else if at == parent {
        entry
      } else if at == middle and at != nil {
        parent
      } else {
        was.parent
      })
    and node.left
      == (if at == entry and not is_left {
        parent
      } else if at == parent and is_left {
        middle
      } else if at == top.parent and at != nil and was.left == parent {
        entry
      } else {
        was.left
      })
    and node.right
      == (if at == entry and is_left {
        parent
      } else if at == parent and not is_left {
        middle
      } else if at == top.parent and at != nil and was.left != parent {
        entry
      } else {
        was.right
      })
    and if at == parent {
      @sums_up(parent)
    } else {
      node.oldest == if at == entry { top.oldest } else { was.oldest }
    }
}

proof fn rotation_keeps_all(before: Forest, after: Forest, name: GateId, entry: Entry) {
  require before.is_valid(), before.member(entry).list == name, before.can_rotate(entry)
  require after.spots == rotated(before.spots, entry, before.nodes[entry].parent)
  require after.nodes.size == before.nodes.size,
    every at: Entry { after.is_rotated_at(before, entry, at) }
  claim after.is_valid() and after.has_changed(before, name, entry, before.member(entry))

  Node { parent, left, right, .. } = before.nodes[entry]
  top = before.nodes[parent]
  look_at(before, entry)
  look_at(before, parent)
  rotation_is_nested(before.spots, entry, parent)
  prove after.has_members_of(before, entry, before.member(entry))
  prove after.is_rotated_at(before, entry, entry) and after.is_rotated_at(before, entry, parent)
  prove every at: Entry {
    if after.member(at).list is not none { after.has_sides(at) }
  } by {
    look_at(before, at)
  }

  prove every at: Entry {
    if after.member(at).list is not none { after.has_parent(at) }
  } by {
    look_at(before, at)
  }

  prove after.is_shaped()
  prove after.is_sorted()
  prove before.sums_up(entry) and before.sums_up(parent)
  prove after.sums_up(entry) by {
    if top.left == entry {
      oldest_regroups(before, name, entry, parent, left, right, top.right)
    } else {
      oldest_regroups(before, name, parent, entry, top.left, left, right)
    }
  }

  prove every at: Entry {
    if after.member(at).list is not none { after.sums_up(at) }
  } by {
    look_at(before, at)
  }

  other_lists_are_known(before, after, name)
}
