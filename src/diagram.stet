// Reduced, ordered binary decision diagrams, in a store whose size is fixed when it's made.
//
// A node tests one variable, and has a low edge for when that's 0 and a high edge for when it's 1.
// An edge is a node's index, followed by a bit that says whether to invert the node's answer. Node
// 0 is the only leaf, and answers no. Each function has exactly one edge, because:
// - variables are always tested in the order of their levels
// - no node has two equal edges, and no two nodes are the same
// - a low edge is never inverted.
//
// The claims say what a diagram means by its answer for one assignment of the variables, the
// store's *probe*. That can be any of them, and the code can't read it, so they cover them all.
part proofs/diagram

const level_bits = 8
const edge_bits = 28
const index_bits = edge_bits - 1
const edge_mask = (1 << edge_bits) - 1
const index_mask = (1 << index_bits) - 1
const leaf_level = (1 << level_bits) - 1

// A variable's place in the order. Level 0 is tested first.
pub type Level = Int where 0 <= it < leaf_level

// A yes-or-no function of the variables. Two from one store are == only if they're the same
// function. `answer` is what it gives for the probe.
pub type Diagram { edge: u32, pub readonly answer: ProofOnly<Bool> }

Diagram is Equal {
  fn equals(self, other: Diagram) -> Bool { @edge == other.edge }
}

pub const no = constant(false)
pub const yes = constant(true)

pub fn constant(value: Bool) -> Diagram {
  claim result.answer == value
  claim every store: Store { store.has(result) }

  Diagram { edge: if value { 1 } else { 0 }, answer: proof_only(value) }
}

pub fn Diagram.inverse(self) -> Diagram {
  claim result.answer == not @answer
  claim every store: Store {
    if store.has(self) { store.has(result) }
  }

  Diagram { edge: @edge ^ 1, answer: proof_only(not @answer) }
}

// A node is one word, so that looking it up takes one load and one comparison.
type Node { word: u64 }

inline fn Node.new(level: Int, low: u32, high: u32) -> Node {
  require 0 <= level <= leaf_level, low <= edge_mask, high <= edge_mask
  claim result.level() == level and result.low() == low and result.high() == high by bits

  Node { word: (u64(level) << (2 * edge_bits)) | (u64(high) << edge_bits) | u64(low) }
}

inline fn Node.level(self) -> Int { Int(@word >> (2 * edge_bits)) }
inline fn Node.low(self) -> u32 { u32(@word & edge_mask) }
inline fn Node.high(self) -> u32 { u32((@word >> edge_bits) & edge_mask) }

// A call of `choose`, and its answer. No call that's remembered has a condition of 0.
type Memo { condition: u32 = 0, high: u32 = 0, low: u32 = 0, answer: u32 = 0 }

const first_room = 1 << 10
const min_nodes_to_reclaim = 1 << 14
const max_misses_per_node = 8
const prefetch_distance = 16

// How the budget is shared out. At least half of the slots are always empty, so a search soon ends.
const slots_per_node = 2
const nodes_per_memo = 2
const node_bytes = 8
const slot_bytes = 4
const memo_bytes = 16
const bytes_per_node = node_bytes + slots_per_node * slot_bytes + memo_bytes / nodes_per_memo

// The largest budget has as many nodes as an edge can name.
pub const min_budget = 1 << 10
pub const max_budget = bytes_per_node << index_bits
pub type Budget = Int where min_budget <= it <= max_budget

pub data OutOfNodes {}

// A value for each level.
pub type Assignment = [Bool; leaf_level + 1]

// It can't be copied, since a copy would take a second budget.
pub unique type Store {
  pub readonly budget: Budget,
  // The first `count` are in use, and a node always comes after its children.
  nodes: List<Node>,
  count: Size,
  // Only the start of each table is used, enough for this many nodes. It doubles as needed, so
  // small diagrams stay in the processor's caches and never touch the rest of the budget.
  room: Size,
  // A hash table of the nodes, with linear probing. A slot is 0, or has a node's index below a few
  // bits of its hash, which save loading most of the nodes that don't match.
  slots: List<u32>,
  // Recent answers. Each one replaces whatever had the same hash.
  memos: List<Memo>,
  // How many calls the latest `choose` has worked out, because no memo had their answers.
  misses: Int = 0,
  // How many nodes the latest `compact` kept.
  survivors: Size = 0,
  pub readonly probe: ProofOnly<Assignment>,
  // Each node's answer for the probe.
  answers: ProofOnly<List<Bool>> = proof_only([false]),
}
  claim @nodes.size * node_bytes + @slots.size * slot_bytes + @memos.size * memo_bytes <= @budget
  claim 1 <= @count <= @room <= @nodes.size <= 1 << index_bits and @room >= nodes_per_memo
  claim @nodes.size == @budget / bytes_per_node
  claim @slots.size == @nodes.size * slots_per_node and @memos.size == @nodes.size / nodes_per_memo
  claim @answers.size == @count and not @answers[0]
  claim every method { @budget == old @budget }

// Says that a diagram's node is in the store, and really gives the diagram's answer for the probe.
pub spec fn Store.has(self, diagram: Diagram) -> Bool {
  opaque

  gives(@answers, diagram.edge, diagram.answer)
}

pub proof fn equal_diagrams_agree(store: Store, a: Diagram, b: Diagram) {
  require store.has(a), store.has(b)
  claim if a == b { a.answer == b.answer }
}

// Says that every node, slot and memo is right, as they are unless nodes are being reclaimed.
pub spec fn Store.is_ready(self) -> Bool {
  opaque

  @has_right_nodes()
    and @has_right_slots()
    and @has_right_memos()
    and (@count < @room or @room == @nodes.size)
}

// Says that the budget has no node left, or that the latest `choose` had too many partial results.
// The numbers are README.md's and not the code's, so the code can't give up sooner than it says.
pub spec fn Store.is_full(self) -> Bool {
  capacity = @budget / 24
  @count == capacity or @misses > 8 * capacity
}

// Says that one of a function's calls found the store full.
pub spec fn ran_out() -> Bool { Store.choose failed _ or Store.variable failed _ }

// Says that each of an earlier store's diagrams is still here, and means what it did.
pub spec fn Store.has_diagrams_of(self, earlier: Store) -> Bool {
  @probe == earlier.probe and every diagram: Diagram {
    if earlier.has(diagram) { @has(diagram) }
  }
}

pub spec fn Store.keeps(self, earlier: Store) -> Bool { @is_ready() and @has_diagrams_of(earlier) }

// For a caller that proves nothing, such as a test.
fn any_probe() -> ProofOnly<Assignment> { proof_only([false; leaf_level + 1]) }

pub fn Store.new(budget: Budget, probe: ProofOnly<Assignment> = any_probe()) -> Store {
  claim result.budget == budget and result.probe == probe and result.is_ready()

  capacity = budget / bytes_per_node
  var nodes = List.filled(capacity, Node { word: 0 })
  nodes[0] = Node(leaf_level, 0, 0)
  Store {
    budget,
    probe,
    nodes,
    count: 1,
    room: min(first_room, capacity),
    slots: List.filled(capacity * slots_per_node, u32(0)),
    memos: List.filled(capacity / nodes_per_memo, Memo {}),
  }
}

inline fn Store.slots_in_use(self) -> Size { @room * slots_per_node }
inline fn Store.memos_in_use(self) -> Size { @room / nodes_per_memo }

// Doesn't count the leaf.
pub fn Store.node_count(self) -> Int { @count - 1 }

pub fn Store.variable(edit self, level: Level) -> Diagram {
  proved require @is_ready()
  claim @keeps(old self)
  claim if fails { @is_full() }
  claim if succeeds { @has(result) and result.answer == @probe[level] }

  Diagram { edge: @node_for(level, no.edge, yes.edge), answer: proof_only(@probe[level]) }
}

// Returns the function that's `if_yes` where the condition holds, and `if_no` elsewhere. If it runs
// out of nodes, the diagrams that were made earlier are unharmed.
pub fn Store.choose(edit self, condition: Diagram, if_yes: Diagram, if_no: Diagram) -> Diagram {
  proved require @is_ready(), @has(condition), @has(if_yes), @has(if_no)
  claim never allocates
  claim never panics except ["deep recursion"]
  claim terminates
  claim @keeps(old self)
  claim if fails { @is_full() }
  claim if succeeds {
    @has(result) and result.answer == if condition.answer { if_yes.answer } else { if_no.answer }
  }

  @misses = 0
  Diagram {
    edge: @choose_edge(condition.edge, if_yes.edge, if_no.edge),
    answer: proof_only(if condition.answer { if_yes.answer } else { if_no.answer }),
  }
}

pub fn Store.both(edit self, a: Diagram, b: Diagram) -> Diagram {
  proved require @is_ready(), @has(a), @has(b)
  claim @keeps(old self)
  claim if succeeds { @has(result) and result.answer == (a.answer and b.answer) }

  @choose(a, b, no)
}

pub fn Store.either(edit self, a: Diagram, b: Diagram) -> Diagram {
  proved require @is_ready(), @has(a), @has(b)
  claim @keeps(old self)
  claim if succeeds { @has(result) and result.answer == (a.answer or b.answer) }

  @choose(a, yes, b)
}

pub fn Store.differ(edit self, a: Diagram, b: Diagram) -> Diagram {
  proved require @is_ready(), @has(a), @has(b)
  claim @keeps(old self)
  claim if succeeds { @has(result) and result.answer == (a.answer != b.answer) }

  @choose(a, b.inverse(), b)
}

// Answers the calls that need no node, and puts the others in one standard form, so that calls
// which mean the same share a memo.
inline fn Store.choose_edge(edit self, condition: u32, if_yes: u32, if_no: u32) -> u32 {
  proved require @is_ready(), are_known(@answers, condition, if_yes, if_no)
  proved require @has_misses_left()
  decreases (max_misses_per_node * @nodes.size - @misses, 1)
  spec answer = choice(old @answers, condition, if_yes, if_no)
  claim if fails { @is_full() } else { @has_misses_left() and @misses >= old @misses }
  claim @extends(old self)
  claim if succeeds { gives(@answers, result, answer) }

  if condition <= 1 {
    return if condition == 1 { if_yes } else { if_no }
  }

  // A branch that's the condition, or its inverse, has only one value there.
  high = if (if_yes ^ condition) <= 1 { if_yes ^ condition ^ 1 } else { if_yes }
  low = if (if_no ^ condition) <= 1 { if_no ^ condition } else { if_no }
  proof constants_keep_choice(@answers, condition, if_yes, if_no)
  prove are_known(@answers, condition, high, low)
  prove choice(@answers, condition, high, low) == answer
  if high == low { return high }
  if (high | low) <= 1 {
    proof xor_inverts(@answers, condition, low)
    return condition ^ low
  }

  (tested, if_1, if_0) = older_first(condition, high, low)
  proof order_keeps_choice(@answers, condition, high, low)
  (even, on_1, on_0) = if tested & 1 == 1 { (tested ^ 1, if_0, if_1) } else { (tested, if_1, if_0) }
  proof xor_inverts(@answers, tested, 1)
  inverted = on_0 & 1
  proof xor_inverts(@answers, on_1, inverted)
  proof xor_inverts(@answers, on_0, inverted)
  edge = @expand(even, on_1 ^ inverted, on_0 ^ inverted)
  proof xor_inverts(@answers, edge, inverted)
  edge ^ inverted
}

// "And", "or" and "exclusive or" take their operands in either order. This tests the older one.
inline fn older_first(condition: u32, high: u32, low: u32) -> (u32, u32, u32) {
  if low <= 1 {
    if high < condition { return (high ^ low, condition ^ low, low) }
  } else if high <= 1 {
    if low < condition { return (low ^ high ^ 1, high, condition ^ high ^ 1) }
  } else if (high ^ low) == 1 and low < condition {
    return (low, condition ^ 1, condition)
  }

  (condition, high, low)
}

// Splits a call on the first variable that it tests. It recurses at most once for each level.
fn Store.expand(edit self, condition: u32, high: u32, low: u32) -> u32 {
  proved require @is_ready(), are_known(@answers, condition, high, low), condition > 1
  proved require @has_misses_left()
  decreases (max_misses_per_node * @nodes.size - @misses, 0)
  claim if fails { @is_full() } else { @has_misses_left() and @misses >= old @misses }
  claim @extends(old self)
  claim if succeeds {
    gives(@answers, result, choice(old @answers, condition, high, low))
  }

  key = memo_hash(condition, high, low)
  @nodes.prefetch(condition >> 1)
  @nodes.prefetch(high >> 1)
  @nodes.prefetch(low >> 1)
  memo = @memos[scale(key, @memos_in_use())]
  if memo.condition == condition and memo.high == high and memo.low == low { return memo.answer }

  @count_miss()
  level = min(@level_of(condition), min(@level_of(high), @level_of(low)))
  (condition_0, condition_1) = @branches(condition, level)
  (high_0, high_1) = @branches(high, level)
  (low_0, low_1) = @branches(low, level)
  if_0 = @choose_edge(condition_0, high_0, low_0)
  if_1 = @choose_edge(condition_1, high_1, low_1)
  answer = @node_for(level, if_0, if_1)
  prove 0 < @memos_in_use() <= @memos.size
  @memos[scale(key, @memos_in_use())] = Memo { condition, high, low, answer }
  answer
}

// A call can have far more parts than its answer has nodes. If they swamp the memos, the same parts
// are worked out again and again, for a time that's exponential in the number of levels. So they
// count toward the room that's needed, and too many of them is a way of running out.
inline fn Store.count_miss(edit self) {
  proved require @is_ready(), @has_misses_left()
  claim if fails { @is_full() } else { @has_misses_left() and @misses == old @misses + 1 }
  claim @extends(old self) and @answers == old @answers and @nodes == old @nodes

  @misses += 1
  if @misses <= @room { return }
  if @room < @nodes.size {
    @grow()
  } else if @misses > max_misses_per_node * @room {
    fail OutOfNodes {}
  }
}

inline fn Store.level_of(self, edge: u32) -> Int { @nodes[edge >> 1].level() }

// Returns what a function becomes when the variable at `level` is 0, and when it's 1. The function
// mustn't test an earlier level.
inline fn Store.branches(self, edge: u32, level: Int) -> (u32, u32) {
  proved require @is_ready(), is_known(@answers, edge), 0 <= level <= leaf_level
  claim is_known(@answers, result.0) and is_known(@answers, result.1)
  claim answer_of(@answers, edge)
    == answer_of(@answers, if @probe[level] { result.1 } else { result.0 })

  node = @nodes[edge >> 1]
  inverted = edge & 1
  if node.level() == level { (node.low() ^ inverted, node.high() ^ inverted) } else { (edge, edge) }
}

// Returns the one edge that tests `level` and goes on to these two, adding a node if it has to.
inline fn Store.node_for(edit self, level: Int, low: u32, high: u32) -> u32 {
  proved require @is_ready(), is_known(@answers, low), is_known(@answers, high)
  proved require 0 <= level <= leaf_level
  spec answer = answer_of(old @answers, if (old @probe)[level] { high } else { low })
  claim @extends(old self)
  claim if succeeds { gives(@answers, result, answer) }
  claim if fails { @count == @nodes.size }
  claim @misses == old @misses and @room >= old @room

  if low == high { return low }

  inverted = low & 1
  node = Node(level, low ^ inverted, high ^ inverted)
  prove node_answer(node, @answers, @probe) == (answer != (inverted == 1))
  (home, tag) = @home_of(node)
  spec empty = empty_slot(@slots[..@slots_in_use()])
  var at = home
  while @slots[at] != 0 {
    invariant 0 <= at < @slots_in_use()
    decreases steps_between(at, empty, @slots_in_use())

    index = @slots[at] ^ tag
    prove if index <= index_mask { index == @slots[at] & index_mask and index < @count }
    if index <= index_mask and @nodes[index] == node {
      proof edge_gives(@answers, index, inverted)
      return (index << 1) | inverted
    }

    at = @slot_after(at)
  }

  if @count == @nodes.size { fail OutOfNodes {} }
  index = @add_node(node, at, tag)
  (index << 1) | inverted
}

// Returns the node's index.
inline fn Store.add_node(edit self, node: Node, slot: Int, tag: u32) -> u32 {
  proved require @is_ready(), @count < @nodes.size, tag & index_mask == 0
  proved require 0 <= slot < @slots_in_use()
  proved require is_known(@answers, node.low()), is_known(@answers, node.high())
  spec answer = node_answer(node, old @answers, old @probe)
  claim @extends(old self) and result == old @count and @answers == old @answers + [answer]
  claim @misses == old @misses and @room >= old @room

  spec earlier = self
  index = u32(@count)
  @nodes[index] = node
  @slots[slot] = tag | index
  @count += 1
  @answers = proof_only(@answers + [answer])
  proof memos_stay_right(@memos, @memos_in_use(), earlier.answers, @answers)
  if @count == @room and @room < @nodes.size { @grow() }
  index
}

fn Store.grow(edit self) {
  proved require @has_right_nodes(), @has_right_memos()
  claim @is_ready() and @probe == old @probe and @answers == old @answers and @nodes == old @nodes
  claim @room == min(2 * old @room, @nodes.size) and @misses == old @misses

  old_memos = @memos_in_use()
  @room = min(2 * @room, @nodes.size)
  @rebuild_slots()

  // A memo never moves down, so going backward doesn't overwrite one that has yet to move.
  for at in reverse 0..old_memos {
    memo = @memos[at]
    if memo.condition == 0 { continue }
    @memos[scale(memo_hash(memo.condition, memo.high, memo.low), @memos_in_use())] = memo
  }
}

// Returns the slot where the search for a node starts, and the bits of its hash that a slot keeps.
inline fn Store.home_of(self, node: Node) -> (Int, u32) {
  claim 0 <= result.0 < @slots_in_use() and result.1 & index_mask == 0

  mixed = hash(node.word)
  (scale(mixed, @slots_in_use()), u32.wrap(mixed) & ~u32(index_mask))
}

inline fn Store.slot_after(self, at: Int) -> Int {
  if at + 1 == @slots_in_use() { 0 } else { at + 1 }
}

// The factor is 2^64 over the golden ratio.
inline fn hash(key: u64) -> u64 {
  factor = u64(0x9e37_79b9_7f4a_7c15)
  (key *% factor) ^ key.mul_high(factor)
}

inline fn memo_hash(condition: u32, high: u32, low: u32) -> u64 {
  hash(((u64(condition) << 32) | high) ^ hash(low))
}

// Maps a hash to a position in a table, whose size needn't be a power of two.
inline fn scale(mixed: u64, size: Size) -> Int {
  claim if size > 0 { 0 <= result < size }

  Int(mixed.mul_high(u64(size)))
}

// Reclaiming early keeps the tables small. This waits until the nodes that have been made since the
// last time are enough to pay for it.
pub fn Store.is_worth_reclaiming(self) -> Bool {
  @count > max(min_nodes_to_reclaim, max(@room / 2, 3 * @survivors))
}

// Nodes are reclaimed in five stages: `start_marking`, `mark` for each diagram that will be used
// again, `compact`, `relocate` for each of those diagrams, and `resume`. The hash table has to be
// rebuilt anyway, so meanwhile slot i has a mark for node i, and then that node's new edge.
pub fn Store.start_marking(edit self) {
  proved require @is_ready()
  claim @is_paused() and @has_diagrams_of(old self)

  @slots[..@count].fill(0)
}

pub fn Store.mark(edit self, root: Diagram) {
  proved require @is_paused(), @has(root)
  claim @keeps_marks(old self) and @has_marked(root)

  @slots[root.edge >> 1] = 1
}

// Frees every node that no marked diagram leads to, and slides the others down.
pub fn Store.compact(edit self) {
  proved require @is_paused()
  claim @is_paused() and @probe == old @probe
  claim every root: Diagram {
    if (old self).has_marked(root) { @can_relocate(root) }
  }

  @spread_marks()
  spec marked = self
  spec var answers: List<Bool> = [false]
  @slots[0] = no.edge
  var kept: Size = 1
  for index in 1..@count {
    invariant 1 <= kept <= index and answers.size == kept and not answers[0]

    // The moved nodes make a whole store, and none has overwritten a node that's still to come.
    invariant nodes_are_right(@nodes, answers, @probe)
    invariant every later in index..@count {
      @nodes[later] == marked.nodes[later] and @slots[later] == marked.slots[later]
    }

    invariant every done in 0..index {
      if done == 0 or marked.slots[done] != 0 { has_moved(@slots, done, @answers, answers) }
    }

    if @slots[index] == 0 { continue }
    node = @nodes[index]
    prove node_is_right(node, index, @answers, @probe)
    proof moved_edge_gives(@slots, node.low(), @answers, answers)
    proof moved_edge_gives(@slots, node.high(), @answers, answers)
    moved = Node(node.level(), @moved(node.low()), @moved(node.high()))
    spec answers = answers + [@answers[index]]
    @nodes[kept] = moved
    @slots[index] = u32(kept) << 1
    kept += 1
  }

  @count = kept
  @answers = proof_only(answers)
  @survivors = kept
  prove every root: Diagram {
    if marked.has_marked(root) { @can_relocate(root) }
  } by {
    moved_edge_gives(@slots, root.edge, marked.answers, answers)
  }
}

// Parents come after their children, so one backward pass marks everything, with no stack.
fn Store.spread_marks(edit self) {
  proved require @is_paused()
  claim identical(self, Store { ..old self, slots: @slots })
  claim every index in 0..@count {
    if (old @slots)[index] != 0 { @slots[index] != 0 }
  }

  claim every index in 1..@count { has_marked_children(@slots, @nodes[index], index) }

  for index in reverse 1..@count {
    if @slots[index] == 0 { continue }
    @slots[@nodes[index].low() >> 1] = 1
    @slots[@nodes[index].high() >> 1] = 1
  }
}

pub fn Store.relocate(self, root: Diagram) -> Diagram {
  proved require @can_relocate(root)
  claim @has(result) and result.answer == root.answer

  Diagram { ..root, edge: @moved(root.edge) }
}

inline fn Store.moved(self, edge: u32) -> u32 { @slots[edge >> 1] | (edge & 1) }

pub fn Store.resume(edit self) {
  proved require @is_paused()
  claim @keeps(old self)

  @memos[..@memos_in_use()].fill(Memo {})
  @rebuild_slots()
}

// Says that the nodes are right. The slots and the memos needn't be, until `resume`.
pub spec fn Store.is_paused(self) -> Bool {
  opaque

  @has_right_nodes()
    and (@count < @room or @room == @nodes.size)
    and every at in @memos_in_use()..@memos.size { @memos[at].condition == 0 }
}

pub spec fn Store.has_marked(self, root: Diagram) -> Bool {
  opaque

  gives(@answers, root.edge, root.answer) and @slots[root.edge >> 1] != 0
}

pub spec fn Store.keeps_marks(self, earlier: Store) -> Bool {
  @is_paused() and @has_diagrams_of(earlier) and every root: Diagram {
    if earlier.has_marked(root) { @has_marked(root) }
  }
}

// Says that a diagram's old slot has its new edge, which gives the same answer.
pub spec fn Store.can_relocate(self, root: Diagram) -> Bool {
  opaque

  root.edge >> 1 < @slots.size and gives(@answers, @moved(root.edge), root.answer)
}

fn Store.rebuild_slots(edit self) {
  claim @has_right_slots() and identical(self, Store { ..old self, slots: @slots })

  @slots[..@slots_in_use()].fill(0)
  for index in 1..@count {
    invariant slots_are_right(@slots, @slots_in_use(), index)

    if index + prefetch_distance < @count {
      @slots.prefetch(@home_of(@nodes[index + prefetch_distance]).0)
    }

    (home, tag) = @home_of(@nodes[index])
    spec empty = empty_slot(@slots[..@slots_in_use()])
    var at = home
    while @slots[at] != 0 {
      invariant 0 <= at < @slots_in_use()
      decreases steps_between(at, empty, @slots_in_use())

      at = @slot_after(at)
    }

    @slots[at] = tag | u32(index)
  }
}

// Follows a diagram to its answer. `values` has each level's value.
pub fn Store.evaluate(self, diagram: Diagram, values: [Bool]) -> Bool {
  proved require @is_ready(), @has(diagram)
  claim if values.is_prefix_of(@probe) { result == diagram.answer }

  var edge = diagram.edge
  while edge > 1 {
    invariant if values.is_prefix_of(@probe) { answer_of(@answers, edge) == diagram.answer }
    decreases edge >> 1

    level = @level_of(edge)
    (if_0, if_1) = @branches(edge, level)
    edge = if values[level] { if_1 } else { if_0 }
  }

  edge == 1
}

// Makes a diagram answer yes, unless it's `no`, by changing each value that would rule that out.
pub fn Store.satisfy(self, diagram: Diagram, edit values: Assignment) {
  proved require @is_ready(), @has(diagram)

  var edge = diagram.edge
  while edge > 1 {
    decreases edge >> 1

    level = @level_of(edge)
    (if_0, if_1) = @branches(edge, level)
    if if_0 == no.edge or if_1 == no.edge { values[level] = if_0 == no.edge }
    edge = if values[level] { if_1 } else { if_0 }
  }
}

// Says whether these diagrams have at most `limit` nodes between them, and looks at no more.
pub fn Store.fit_in(self, diagrams: [Diagram], limit: u16) -> Bool {
  proved require @is_ready(), every diagram in diagrams { @has(diagram) }

  var seen = Set<u32>()
  for diagram in diagrams { @collect_nodes(diagram.edge >> 1, edit seen, limit) }
  seen.size <= limit
}

fn Store.collect_nodes(self, index: u32, edit seen: Set<u32>, limit: u16) {
  proved require @is_ready(), index < @count
  decreases index
  claim terminates

  if index == 0 or seen.size > limit or seen.has(index) { return }
  seen.add(index)
  @collect_nodes(@nodes[index].low() >> 1, edit seen, limit)
  @collect_nodes(@nodes[index].high() >> 1, edit seen, limit)
}

// Returns levels to set to 1, with all others at 0, for which two diagrams have different answers.
// It makes no nodes, so it works in a full store.
pub fn Store.separating_levels(self, first: Diagram, second: Diagram) -> List<Level> {
  require first != second
  proved require @is_ready(), @has(first), @has(second)

  var levels = List<Level>(), a = first.edge, b = second.edge

  // An edge's last bit is its answer when all the remaining variables are 0.
  while (a ^ b) & 1 == 0 {
    level = min(@level_of(a), @level_of(b))
    (a_0, a_1) = @branches(a, level)
    (b_0, b_1) = @branches(b, level)
    if a_0 == b_0 { levels.push(level) }
    (a, b) = if a_0 == b_0 { (a_1, b_1) } else { (a_0, b_0) }
  }

  levels
}
