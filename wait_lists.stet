// Wait lists that find the oldest entry whose need is met, without visiting the others.
//
// Each list is a treap: a search tree ordered by need, which pseudorandom priorities keep
// balanced. Every node knows the oldest entry at or below it, so each call follows one path, and
// takes O(log n) expected time.

part proofs/wait_lists

import splitmix
import ./counter_set { GateId }

// The caller numbers its entries from 1, and puts each in at most one list at a time.
pub type Entry = u32

// Node 0 stands for a missing child. It's younger than any entry, so it needs no special case when
// looking for the oldest.
const nil: Entry = 0

// The tag is the caller's name for an entry, among those that have the same need.
pub data SortKey { need: i128, tag: u64 }

// An entry and its ticket. A lower ticket is older.
pub data Ticketed { ticket: Int, entry: Entry }

type Node {
  key: SortKey = SortKey { need: 0, tag: 0 },
  ticket: Int = Int.max_value(),
  oldest: Ticketed = Ticketed { ticket: Int.max_value(), entry: nil },
  parent: Entry = nil,
  left: Entry = nil,
  right: Entry = nil,
}

// The leftmost entry is the one that needs least.
pub type WaitList {
  pub readonly root: Entry = nil,
  leftmost: Entry = nil,
  pub readonly name: ProofOnly<GateId>,
}

// The nodes of all the lists.
pub type Forest {
  nodes: List<Node> = [Node {}],
  spots: ProofOnly<List<Spot>> = proof_only([no_spot()]),
}

pub fn WaitList.new(name: GateId) -> WaitList { WaitList { name: proof_only(name) } }

pub fn WaitList.is_empty(self) -> Bool { @root == nil }

pub fn Forest.new() -> Forest {
  claim result.is_valid() and every entry: Entry { result.member(entry).list is none }

  Forest {}
}

pub fn Forest.oldest(self, list: WaitList) -> Entry? {
  proved require @is_valid() and @knows(list)
  claim if result is some(entry) {
    @member(entry).list == list.name
  } else {
    @has_none_in(list.name)
  }

  proof if not list.is_empty() { oldest_is_right(self, list.root) }
  if list.is_empty() { none } else { @nodes[list.root].oldest.entry }
}

// Whether any entry's need is at most `level`, in constant time.
pub fn Forest.has_met(self, list: WaitList, level: i128) -> Bool {
  proved require @is_valid() and @knows(list)
  claim if result { @meets(list.leftmost, list.name, level) }
  claim every entry: Entry { result or not @meets(entry, list.name, level) }

  not list.is_empty() and @nodes[list.leftmost].key.need <= level
}

// Returns the oldest entry whose need is at most `level`.
pub fn Forest.oldest_met(self, list: WaitList, level: i128) -> Ticketed? {
  proved require @is_valid() and @knows(list)
  claim if result is some(found) {
    @meets(found.entry, list.name, level) and found.ticket == @member(found.entry).ticket
  }

  claim every entry: Entry {
    if @meets(entry, list.name, level) {
      result is some(found) and found.ticket <= @member(entry).ticket
    }
  }

  if not @has_met(list, level) { return none }

  // Often the oldest of all is met, and there's no need to search.
  oldest = @nodes[list.root].oldest
  proof oldest_is_right(self, list.root)
  if @nodes[oldest.entry].key.need <= level { return oldest }

  var best = @nodes[nil].oldest, at = list.root
  while at != nil {
    invariant at == nil or @member(at).list == list.name
    invariant best == @nodes[nil].oldest
      or (@meets(best.entry, list.name, level) and best.ticket == @member(best.entry).ticket)
    invariant every entry: Entry {
      if @meets(entry, list.name, level) {
        best.ticket <= @member(entry).ticket or (at != nil and @is_under(entry, at))
      }
    }

    node = @nodes[at]
    proof if node.left != nil { oldest_is_right(self, node.left) }
    if node.key.need > level {
      at = node.left
      continue
    }

    best = older(best, older(Ticketed { ticket: node.ticket, entry: at }, @nodes[node.left].oldest))
    at = node.right
  }

  best
}

// Returns one of the entries that have this key.
pub fn Forest.find(self, list: WaitList, key: SortKey) -> Entry? {
  proved require @is_valid() and @knows(list)
  claim if result is some(entry) { @member(entry).list == list.name }

  var at = list.root
  while at != nil {
    invariant at == nil or @member(at).list == list.name

    node = @nodes[at]
    if node.key == key { return at }
    at = if key.is_before(node.key) { node.left } else { node.right }
  }

  none
}

pub fn Forest.insert(edit self, edit list: WaitList, entry: Entry, key: SortKey, ticket: Int) {
  require entry != nil
  proved require @is_valid() and @knows(list) and @member(entry).list is none
  proved require @is_unused(list.name, ticket)
  claim @is_valid() and @knows(list) and list.name == old list.name
  claim @has_changed(old self, list.name, entry, Member { list: list.name, need: key.need, ticket })

  @add_leaf(edit list, entry, key, ticket)
  while list.root != entry and priority(entry) > priority(@nodes[entry].parent) {
    // A rotation changes the tree's shape, and not what's in it.
    invariant @is_valid() and @knows(list) and list.name == old list.name

    @rotate_up(edit list, entry)
  }
}

inline fn Forest.add_leaf(edit self, edit list: WaitList, entry: Entry, key: SortKey, ticket: Int) {
  proved require @is_valid() and @knows(list) and entry != nil and @member(entry).list is none
  proved require @is_unused(list.name, ticket)
  claim @is_valid() and @knows(list) and list.name == old list.name
  claim @has_changed(old self, list.name, entry, Member { list: list.name, need: key.need, ticket })

  own = Ticketed { ticket, entry }
  var parent = nil, at = list.root
  spec var low = 0
  spec var high = if at == nil { 0 } else { @spots[at].high }
  while at != nil {
    invariant (old self).leads_to(list, key, parent, at, low, high)
    invariant @has_marked_path(old self, list.name, own, at, low, high)

    edit node = @nodes[at]
    node.oldest = older(node.oldest, own)
    parent = at
    spec low = if key.is_before(node.key) { low } else { @spots[at].position }
    spec high = if key.is_before(node.key) { @spots[at].position - 1 } else { high }
    at = if key.is_before(node.key) { node.left } else { node.right }
  }

  @nodes.grow_to(Int(entry) + 1, Node {})
  @nodes[entry] = Node { key, ticket, oldest: own, parent }
  @spots = proof_only(with_leaf(@spots, list.name, entry, low))
  if parent == nil {
    (list.root, list.leftmost) = (entry, entry)
  } else if key.is_before(@nodes[parent].key) {
    @nodes[parent].left = entry
    if parent == list.leftmost { list.leftmost = entry }
  } else {
    @nodes[parent].right = entry
  }

  proof summaries_are_right(old self)
  proof look_at(old self, parent)
  proof leaf_is_nested(old @spots, list.name, entry, low)
  prove low == high
  prove @has_members_of(old self, entry, Member { list: list.name, need: key.need, ticket })
  prove every other: Entry {
    if @member(other).list is not none { @has_sides(other) }
  } by {
    look_at(old self, other)
    compare(old self, other, parent)
    cases other == entry, other == parent
  }

  prove every other: Entry {
    if @member(other).list is not none { @has_parent(other) }
  } by {
    look_at(old self, other)
  }

  prove @is_shaped()
  prove @is_sorted()
  prove @is_summed_up(nil)
}

pub fn Forest.remove(edit self, edit list: WaitList, entry: Entry) {
  proved require @is_valid() and @knows(list) and @member(entry).list == list.name
  claim @is_valid() and @knows(list) and list.name == old list.name
  claim @has_changed(old self, list.name, entry, no_member())

  if entry == list.leftmost { list.leftmost = @after_leftmost(entry) }

  loop {
    invariant @is_valid() and @has_root(list) and list.name == old list.name
    invariant @has_changed(old self, list.name, entry, (old self).member(entry))
    invariant @is_first_but(list.leftmost, entry)

    Node { left, right, .. } = @nodes[entry]
    if left == nil or right == nil {
      @cut_out(edit list, entry)
      return
    }

    @rotate_up(edit list, if priority(left) > priority(right) { left } else { right })
  }
}

// Removes an entry that has at most one child.
inline fn Forest.cut_out(edit self, edit list: WaitList, entry: Entry) {
  proved require @is_valid() and @has_root(list) and @member(entry).list == list.name
  proved require @is_first_but(list.leftmost, entry)
  proved require @nodes[entry].left == nil or @nodes[entry].right == nil
  claim @is_valid() and @knows(list) and list.name == old list.name
  claim @has_changed(old self, list.name, entry, no_member())

  Node { parent, left, right, .. } = @nodes[entry]
  @replace_child(edit list, parent, entry, if left == nil { right } else { left })
  @spots = proof_only(without_node(@spots, entry))
  proof {
    look_at(old self, entry)
    look_at(old self, parent)
    look_at(old self, left)
    look_at(old self, right)
    rest_are_nested(old @spots, entry)
  }

  prove @has_members_of(old self, entry, no_member())
  prove every other: Entry {
    if @member(other).list is not none { @has_sides(other) }
  } by {
    look_at(old self, other)
    compare(old self, other, entry)
  }

  prove every other: Entry {
    if @member(other).list is not none { @has_parent(other) }
  }

  @refresh_from(parent)
}

pub fn Forest.set_ticket(edit self, entry: Entry, ticket: Int) {
  proved require @is_valid() and @member(entry).list is some(name) and @is_unused(name, ticket)
  claim @is_valid()
    and @has_members_of(old self, entry, Member { ..(old self).member(entry), ticket })
  claim every list: WaitList {
    if (old self).knows(list) { @knows(list) }
  }

  @nodes[entry].ticket = ticket
  @refresh_from(entry)
}

fn Forest.after_leftmost(self, leftmost: Entry) -> Entry {
  proved require @is_valid()
    and @member(leftmost).list is not none
    and @spots[leftmost].position == 1
  claim @is_first_but(result, leftmost)

  var at = @nodes[leftmost].right
  if at == nil { return @nodes[leftmost].parent }
  while @nodes[at].left != nil {
    invariant @member(at).list == @member(leftmost).list and @spots[at].low == 1

    at = @nodes[at].left
  }

  at
}

// Swaps an entry with its parent, keeping the order of the keys.
fn Forest.rotate_up(edit self, edit list: WaitList, entry: Entry) {
  proved require @is_valid() and @has_root(list) and @member(entry).list == list.name
  proved require entry != list.root
  claim @is_valid() and @has_root(list) and list.name == old list.name
  claim list.leftmost == old list.leftmost
  claim @has_changed(old self, list.name, entry, (old self).member(entry))
  claim @spots == rotated(old @spots, entry, (old @nodes)[entry].parent)

  parent = @nodes[entry].parent
  proof has_a_parent(self, list, entry)
  @spots = proof_only(rotated(@spots, entry, parent))
  @replace_child(edit list, @nodes[parent].parent, parent, entry)

  var middle = nil
  if @nodes[parent].left == entry {
    middle = replace(edit @nodes[entry].right, parent)
    @nodes[parent].left = middle
  } else {
    middle = replace(edit @nodes[entry].left, parent)
    @nodes[parent].right = middle
  }

  if middle != nil { @nodes[middle].parent = parent }
  @nodes[parent].parent = entry
  @nodes[entry].oldest = @nodes[parent].oldest
  @nodes[parent].oldest = @oldest_under(parent)
  proof rotation_keeps_all(old self, self, list.name, entry)
}

fn Forest.replace_child(edit self, edit list: WaitList, parent: Entry, from: Entry, to: Entry) {
  if to != nil { @nodes[to].parent = parent }
  if parent == nil {
    list.root = to
  } else if @nodes[parent].left == from {
    @nodes[parent].left = to
  } else {
    @nodes[parent].right = to
  }
}

// Corrects `oldest` from a node toward the root, as far as it changes.
fn Forest.refresh_from(edit self, start: Entry) {
  proved require @is_shaped() and @is_sorted() and @is_summed_up(start)
  proved require start == nil or @member(start).list is not none
  claim @is_valid() and @differs_only_in_oldest(old self)

  var at = start
  while at != nil {
    invariant @is_shaped() and @is_summed_up(at) and @differs_only_in_oldest(old self)

    oldest = @oldest_under(at)
    if oldest == @nodes[at].oldest { return }
    @nodes[at].oldest = oldest
    at = @nodes[at].parent
  }
}

fn Forest.oldest_under(self, entry: Entry) -> Ticketed {
  node = @nodes[entry]
  own = Ticketed { ticket: node.ticket, entry }
  older(own, older(@nodes[node.left].oldest, @nodes[node.right].oldest))
}

fn SortKey.is_before(self, other: SortKey) -> Bool {
  @need < other.need or (@need == other.need and @tag < other.tag)
}

fn older(a: Ticketed, b: Ticketed) -> Ticketed {
  if a.ticket <= b.ticket { a } else { b }
}

// A caller's needs may be hashes of small numbers too, and if they followed the priorities the tree
// would be a chain. Any large number would do to keep them apart.
const priority_salt: u64 = 0x5e45_e75e_45e7_0000

fn priority(entry: Entry) -> u64 { splitmix.mix(priority_salt +% entry) }
