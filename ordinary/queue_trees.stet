// Keeps the queues that wait at each gate, and finds the oldest one whose need is met without
// visiting the others.
//
// Each gate's tree is a treap: a search tree ordered by need, which pseudorandom priorities keep
// balanced. Every node knows the oldest queue at or below it, so each call follows one path, and
// takes O(log n) expected time.

part proofs/queue_trees

import splitmix
import ../counter_set { GateId }

// The caller numbers its queues from 1, and puts each in at most one tree at a time.
pub type QueueId = u32

// Node 0 stands for a missing child. It's younger than any queue, so it needs no special case when
// looking for the oldest.
const nil: QueueId = 0

// The tag is the caller's name for a queue, among those that have the same need.
pub data SortKey { need: i128, tag: u64 }

// A queue and its ticket. A lower ticket is older.
pub data Ticketed { ticket: Int, queue: QueueId }

type Node {
  key: SortKey = SortKey { need: 0, tag: 0 },
  ticket: Int = Int.max_value(),
  oldest: Ticketed = Ticketed { ticket: Int.max_value(), queue: nil },
  parent: QueueId = nil,
  left: QueueId = nil,
  right: QueueId = nil,
}

// The leftmost queue is the one that needs least.
pub type QueueTree {
  pub readonly root: QueueId = nil,
  leftmost: QueueId = nil,
  pub readonly name: ProofOnly<GateId>,
}

// The nodes of all the trees.
pub type Forest {
  nodes: List<Node> = [Node {}],
  spots: ProofOnly<List<Spot>> = proof_only([no_spot()]),
}

pub fn QueueTree.new(name: GateId) -> QueueTree { QueueTree { name: proof_only(name) } }

pub fn QueueTree.is_empty(self) -> Bool { @root == nil }

pub fn Forest.new() -> Forest {
  claim result.is_valid() and every queue: QueueId { result.member(queue).tree is none }

  Forest {}
}

pub fn Forest.oldest(self, tree: QueueTree) -> QueueId? {
  proved require @is_valid() and @knows(tree)
  claim if result is some(queue) {
    @member(queue).tree == tree.name
  } else {
    @has_none_in(tree.name)
  }

  proof if not tree.is_empty() { oldest_is_right(self, tree.root) }
  if tree.is_empty() { none } else { @nodes[tree.root].oldest.queue }
}

// Whether any queue's need is at most `level`, in constant time.
pub fn Forest.has_met(self, tree: QueueTree, level: i128) -> Bool {
  proved require @is_valid() and @knows(tree)
  claim if result { @meets(tree.leftmost, tree.name, level) }
  claim every queue: QueueId { result or not @meets(queue, tree.name, level) }

  not tree.is_empty() and @nodes[tree.leftmost].key.need <= level
}

// Returns the oldest queue whose need is at most `level`.
pub fn Forest.oldest_met(self, tree: QueueTree, level: i128) -> Ticketed? {
  proved require @is_valid() and @knows(tree)
  claim if result is some(found) {
    @meets(found.queue, tree.name, level) and found.ticket == @member(found.queue).ticket
  }

  claim every queue: QueueId {
    if @meets(queue, tree.name, level) {
      result is some(found) and found.ticket <= @member(queue).ticket
    }
  }

  if not @has_met(tree, level) { return none }

  // Often the oldest of all is met, and there's no need to search.
  oldest = @nodes[tree.root].oldest
  proof oldest_is_right(self, tree.root)
  if @nodes[oldest.queue].key.need <= level { return oldest }

  var best = @nodes[nil].oldest, at = tree.root
  while at != nil {
    invariant at == nil or @member(at).tree == tree.name
    invariant best == @nodes[nil].oldest
      or (@meets(best.queue, tree.name, level) and best.ticket == @member(best.queue).ticket)
    invariant every queue: QueueId {
      if @meets(queue, tree.name, level) {
        best.ticket <= @member(queue).ticket or (at != nil and @is_under(queue, at))
      }
    }

    node = @nodes[at]
    proof if node.left != nil { oldest_is_right(self, node.left) }
    if node.key.need > level {
      at = node.left
      continue
    }

    best = older(best, older(Ticketed { ticket: node.ticket, queue: at }, @nodes[node.left].oldest))
    at = node.right
  }

  best
}

// Returns one of the queues that have this key.
pub fn Forest.find(self, tree: QueueTree, key: SortKey) -> QueueId? {
  proved require @is_valid() and @knows(tree)
  claim if result is some(queue) { @member(queue).tree == tree.name }

  var at = tree.root
  while at != nil {
    invariant at == nil or @member(at).tree == tree.name

    node = @nodes[at]
    if node.key == key { return at }
    at = if key.is_before(node.key) { node.left } else { node.right }
  }

  none
}

pub fn Forest.insert(edit self, edit tree: QueueTree, queue: QueueId, key: SortKey, ticket: Int) {
  require queue != nil
  proved require @is_valid() and @knows(tree) and @member(queue).tree is none
  proved require @is_unused(tree.name, ticket)
  claim @is_valid() and @knows(tree) and tree.name == old tree.name
  claim @has_changed(old self, tree.name, queue, Member { tree: tree.name, need: key.need, ticket })

  @add_leaf(edit tree, queue, key, ticket)
  while tree.root != queue and priority(queue) > priority(@nodes[queue].parent) {
    // A rotation changes the tree's shape, and not what's in it.
    invariant @is_valid() and @knows(tree) and tree.name == old tree.name

    @rotate_up(edit tree, queue)
  }
}

inline fn Forest.add_leaf(
  edit self,
  edit tree: QueueTree,
  queue: QueueId,
  key: SortKey,
  ticket: Int,
) {
  proved require @is_valid() and @knows(tree) and queue != nil and @member(queue).tree is none
  proved require @is_unused(tree.name, ticket)
  claim @is_valid() and @knows(tree) and tree.name == old tree.name
  claim @has_changed(old self, tree.name, queue, Member { tree: tree.name, need: key.need, ticket })

  own = Ticketed { ticket, queue }
  var parent = nil, at = tree.root
  spec var low = 0
  spec var high = if at == nil { 0 } else { @spots[at].high }
  while at != nil {
    invariant (old self).leads_to(tree, key, parent, at, low, high)
    invariant @has_marked_path(old self, tree.name, own, at, low, high)

    edit node = @nodes[at]
    node.oldest = older(node.oldest, own)
    parent = at
    spec low = if key.is_before(node.key) { low } else { @spots[at].position }
    spec high = if key.is_before(node.key) { @spots[at].position - 1 } else { high }
    at = if key.is_before(node.key) { node.left } else { node.right }
  }

  @nodes.grow_to(Int(queue) + 1, Node {})
  @nodes[queue] = Node { key, ticket, oldest: own, parent }
  @spots = proof_only(with_leaf(@spots, tree.name, queue, low))
  if parent == nil {
    (tree.root, tree.leftmost) = (queue, queue)
  } else if key.is_before(@nodes[parent].key) {
    @nodes[parent].left = queue
    if parent == tree.leftmost { tree.leftmost = queue }
  } else {
    @nodes[parent].right = queue
  }

  proof summaries_are_right(old self)
  proof look_at(old self, parent)
  proof leaf_is_nested(old @spots, tree.name, queue, low)
  prove low == high
  prove @has_members_of(old self, queue, Member { tree: tree.name, need: key.need, ticket })
  prove every other: QueueId {
    if @member(other).tree is not none { @has_sides(other) }
  } by {
    look_at(old self, other)
    compare(old self, other, parent)
    cases other == queue, other == parent
  }

  prove every other: QueueId {
    if @member(other).tree is not none { @has_parent(other) }
  } by {
    look_at(old self, other)
  }

  prove @is_shaped()
  prove @is_sorted()
  prove @is_summed_up(nil)
}

pub fn Forest.remove(edit self, edit tree: QueueTree, queue: QueueId) {
  proved require @is_valid() and @knows(tree) and @member(queue).tree == tree.name
  claim @is_valid() and @knows(tree) and tree.name == old tree.name
  claim @has_changed(old self, tree.name, queue, no_member())

  if queue == tree.leftmost { tree.leftmost = @after_leftmost(queue) }

  loop {
    invariant @is_valid() and @has_root(tree) and tree.name == old tree.name
    invariant @has_changed(old self, tree.name, queue, (old self).member(queue))
    invariant @is_first_but(tree.leftmost, queue)

    Node { left, right, .. } = @nodes[queue]
    if left == nil or right == nil {
      @cut_out(edit tree, queue)
      return
    }

    @rotate_up(edit tree, if priority(left) > priority(right) { left } else { right })
  }
}

// Removes a queue that has at most one child.
inline fn Forest.cut_out(edit self, edit tree: QueueTree, queue: QueueId) {
  proved require @is_valid() and @has_root(tree) and @member(queue).tree == tree.name
  proved require @is_first_but(tree.leftmost, queue)
  proved require @nodes[queue].left == nil or @nodes[queue].right == nil
  claim @is_valid() and @knows(tree) and tree.name == old tree.name
  claim @has_changed(old self, tree.name, queue, no_member())

  Node { parent, left, right, .. } = @nodes[queue]
  @replace_child(edit tree, parent, queue, if left == nil { right } else { left })
  @spots = proof_only(without_node(@spots, queue))
  proof {
    look_at(old self, queue)
    look_at(old self, parent)
    look_at(old self, left)
    look_at(old self, right)
    rest_are_nested(old @spots, queue)
  }

  prove @has_members_of(old self, queue, no_member())
  prove every other: QueueId {
    if @member(other).tree is not none { @has_sides(other) }
  } by {
    look_at(old self, other)
    compare(old self, other, queue)
  }

  prove every other: QueueId {
    if @member(other).tree is not none { @has_parent(other) }
  }

  @refresh_from(parent)
}

pub fn Forest.set_ticket(edit self, queue: QueueId, ticket: Int) {
  proved require @is_valid() and @member(queue).tree is some(name) and @is_unused(name, ticket)
  claim @is_valid()
    and @has_members_of(old self, queue, Member { ..(old self).member(queue), ticket })
  claim every tree: QueueTree {
    if (old self).knows(tree) { @knows(tree) }
  }

  @nodes[queue].ticket = ticket
  @refresh_from(queue)
}

fn Forest.after_leftmost(self, leftmost: QueueId) -> QueueId {
  proved require @is_valid()
    and @member(leftmost).tree is not none
    and @spots[leftmost].position == 1
  claim @is_first_but(result, leftmost)

  var at = @nodes[leftmost].right
  if at == nil { return @nodes[leftmost].parent }
  while @nodes[at].left != nil {
    invariant @member(at).tree == @member(leftmost).tree and @spots[at].low == 1

    at = @nodes[at].left
  }

  at
}

// Swaps a queue with its parent, keeping the order of the keys.
fn Forest.rotate_up(edit self, edit tree: QueueTree, queue: QueueId) {
  proved require @is_valid() and @has_root(tree) and @member(queue).tree == tree.name
  proved require queue != tree.root
  claim @is_valid() and @has_root(tree) and tree.name == old tree.name
  claim tree.leftmost == old tree.leftmost
  claim @has_changed(old self, tree.name, queue, (old self).member(queue))
  claim @spots == rotated(old @spots, queue, (old @nodes)[queue].parent)

  parent = @nodes[queue].parent
  proof has_a_parent(self, tree, queue)
  @spots = proof_only(rotated(@spots, queue, parent))
  @replace_child(edit tree, @nodes[parent].parent, parent, queue)

  var middle = nil
  if @nodes[parent].left == queue {
    middle = replace(edit @nodes[queue].right, parent)
    @nodes[parent].left = middle
  } else {
    middle = replace(edit @nodes[queue].left, parent)
    @nodes[parent].right = middle
  }

  if middle != nil { @nodes[middle].parent = parent }
  @nodes[parent].parent = queue
  @nodes[queue].oldest = @nodes[parent].oldest
  @nodes[parent].oldest = @oldest_under(parent)
  proof rotation_keeps_all(old self, self, tree.name, queue)
}

fn Forest.replace_child(
  edit self,
  edit tree: QueueTree,
  parent: QueueId,
  from: QueueId,
  to: QueueId,
) {
  if to != nil { @nodes[to].parent = parent }
  if parent == nil {
    tree.root = to
  } else if @nodes[parent].left == from {
    @nodes[parent].left = to
  } else {
    @nodes[parent].right = to
  }
}

// Corrects `oldest` from a node toward the root, as far as it changes.
fn Forest.refresh_from(edit self, start: QueueId) {
  proved require @is_shaped() and @is_sorted() and @is_summed_up(start)
  proved require start == nil or @member(start).tree is not none
  claim @is_valid() and @differs_only_in_oldest(old self)

  var at = start
  while at != nil {
    invariant @is_shaped() and @is_summed_up(at) and @differs_only_in_oldest(old self)

    oldest = @oldest_under(at)
    if oldest == @nodes[at].oldest { return }
    @nodes[at].oldest = oldest
    at = @nodes[at].parent
  }
}

fn Forest.oldest_under(self, queue: QueueId) -> Ticketed {
  node = @nodes[queue]
  own = Ticketed { ticket: node.ticket, queue }
  older(own, older(@nodes[node.left].oldest, @nodes[node.right].oldest))
}

fn SortKey.is_before(self, other: SortKey) -> Bool {
  @need < other.need or (@need == other.need and @tag < other.tag)
}

fn older(a: Ticketed, b: Ticketed) -> Ticketed {
  if a.ticket <= b.ticket { a } else { b }
}

// A caller's needs may be hashes of small numbers too, and if they followed the priorities the tree
// would be a chain. Any large number would do to keep them apart.
const priority_salt: u64 = 0x5e45_e75e_45e7_0000

fn priority(queue: QueueId) -> u64 { splitmix.mix(priority_salt +% queue) }
