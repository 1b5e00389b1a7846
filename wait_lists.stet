// Wait lists that find the oldest entry whose need is met, without visiting the others.
//
// Each list is a treap: a search tree ordered by need, which pseudorandom priorities keep
// balanced. Every node knows the oldest entry at or below it, so each call follows one path, and
// takes O(log n) expected time.

import splitmix

// The caller numbers its entries from 1, and puts each in at most one list at a time.
pub type Entry = u32

// Node 0 stands for a missing child. It's younger than any entry, so it needs no special case when
// looking for the oldest.
const nil: Entry = 0

// The tag is the caller's name for an entry, among those that have the same need.
pub data SortKey { need: i128, tag: u64 }

// An entry and its ticket. A lower ticket is older.
pub data Ticketed { ticket: Int, entry: Entry }

type Node {
  key: SortKey = SortKey { need: 0, tag: 0 },
  ticket: Int = Int.max_value(),
  oldest: Ticketed = Ticketed { ticket: Int.max_value(), entry: nil },
  parent: Entry = nil,
  left: Entry = nil,
  right: Entry = nil,
}

// The leftmost entry is the one that needs least.
pub type WaitList { pub readonly root: Entry = nil, leftmost: Entry = nil }

// The nodes of all the lists.
pub type Forest { nodes: List<Node> = [Node {}] }

pub fn WaitList.new() -> WaitList { WaitList {} }

pub fn WaitList.is_empty(self) -> Bool { @root == nil }

pub fn Forest.new() -> Forest { Forest {} }

pub fn Forest.oldest(self, list: WaitList) -> Entry? {
  if list.is_empty() { none } else { @nodes[list.root].oldest.entry }
}

// Whether any entry's need is at most `level`, in constant time.
pub fn Forest.has_met(self, list: WaitList, level: i128) -> Bool {
  not list.is_empty() and @nodes[list.leftmost].key.need <= level
}

// Returns the oldest entry whose need is at most `level`.
pub fn Forest.oldest_met(self, list: WaitList, level: i128) -> Ticketed? {
  if not @has_met(list, level) { return none }

  // Often the oldest of all is met, and there's no need to search.
  oldest = @nodes[list.root].oldest
  if @nodes[oldest.entry].key.need <= level { return oldest }

  var best = @nodes[nil].oldest, at = list.root
  while at != nil {
    node = @nodes[at]
    if node.key.need > level {
      at = node.left
      continue
    }

    best = older(best, older(Ticketed { ticket: node.ticket, entry: at }, @nodes[node.left].oldest))
    at = node.right
  }

  best
}

// Returns one of the entries that have this key.
pub fn Forest.find(self, list: WaitList, key: SortKey) -> Entry? {
  var at = list.root
  while at != nil {
    node = @nodes[at]
    if node.key == key { return at }
    at = if key.is_before(node.key) { node.left } else { node.right }
  }

  none
}

pub fn Forest.insert(edit self, edit list: WaitList, entry: Entry, key: SortKey, ticket: Int) {
  require entry != nil

  own = Ticketed { ticket, entry }
  var parent = nil, at = list.root
  while at != nil {
    edit node = @nodes[at]
    node.oldest = older(node.oldest, own)
    parent = at
    at = if key.is_before(node.key) { node.left } else { node.right }
  }

  @nodes.grow_to(Int(entry) + 1, Node {})
  @nodes[entry] = Node { key, ticket, oldest: own, parent }
  if parent == nil {
    list = WaitList { root: entry, leftmost: entry }
  } else if key.is_before(@nodes[parent].key) {
    @nodes[parent].left = entry
    if parent == list.leftmost { list.leftmost = entry }
  } else {
    @nodes[parent].right = entry
  }

  while list.root != entry and priority(entry) > priority(@nodes[entry].parent) {
    @rotate_up(edit list, entry)
  }
}

// The entry has to be in this list.
pub fn Forest.remove(edit self, edit list: WaitList, entry: Entry) {
  if entry == list.leftmost { list.leftmost = @after_leftmost(entry) }

  loop {
    Node { parent, left, right, .. } = @nodes[entry]
    if left == nil or right == nil {
      @replace_child(edit list, parent, entry, if left == nil { right } else { left })
      @refresh_from(parent)
      return
    }

    @rotate_up(edit list, if priority(left) > priority(right) { left } else { right })
  }
}

pub fn Forest.set_ticket(edit self, entry: Entry, ticket: Int) {
  @nodes[entry].ticket = ticket
  @refresh_from(entry)
}

fn Forest.after_leftmost(self, leftmost: Entry) -> Entry {
  var at = @nodes[leftmost].right
  if at == nil { return @nodes[leftmost].parent }
  while @nodes[at].left != nil { at = @nodes[at].left }
  at
}

// Swaps an entry with its parent, keeping the order of the keys.
fn Forest.rotate_up(edit self, edit list: WaitList, entry: Entry) {
  parent = @nodes[entry].parent
  @replace_child(edit list, @nodes[parent].parent, parent, entry)

  var middle = nil
  if @nodes[parent].left == entry {
    middle = replace(edit @nodes[entry].right, parent)
    @nodes[parent].left = middle
  } else {
    middle = replace(edit @nodes[entry].left, parent)
    @nodes[parent].right = middle
  }

  if middle != nil { @nodes[middle].parent = parent }
  @nodes[parent].parent = entry
  @nodes[entry].oldest = @nodes[parent].oldest
  @nodes[parent].oldest = @oldest_under(parent)
}

fn Forest.replace_child(edit self, edit list: WaitList, parent: Entry, from: Entry, to: Entry) {
  if to != nil { @nodes[to].parent = parent }
  if parent == nil {
    list.root = to
  } else if @nodes[parent].left == from {
    @nodes[parent].left = to
  } else {
    @nodes[parent].right = to
  }
}

// Corrects `oldest` from a node toward the root, as far as it changes.
fn Forest.refresh_from(edit self, start: Entry) {
  var at = start
  while at != nil {
    oldest = @oldest_under(at)
    if oldest == @nodes[at].oldest { return }
    @nodes[at].oldest = oldest
    at = @nodes[at].parent
  }
}

fn Forest.oldest_under(self, entry: Entry) -> Ticketed {
  node = @nodes[entry]
  own = Ticketed { ticket: node.ticket, entry }
  older(own, older(@nodes[node.left].oldest, @nodes[node.right].oldest))
}

fn SortKey.is_before(self, other: SortKey) -> Bool {
  @need < other.need or (@need == other.need and @tag < other.tag)
}

fn older(a: Ticketed, b: Ticketed) -> Ticketed {
  if a.ticket <= b.ticket { a } else { b }
}

fn priority(entry: Entry) -> u64 { splitmix.mix(entry) }
