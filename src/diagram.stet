// Reduced, ordered binary decision diagrams, in a store whose size is fixed when it's made.
//
// A node tests one variable, and has a low edge for when that's 0 and a high edge for when it's 1.
// An edge is a node's index, followed by a bit that says whether to invert the node's answer. Node
// 0 is the only leaf, and answers no. Each function has exactly one edge, because:
// - variables are always tested in the order of their levels
// - no node has two equal edges, and no two nodes are the same
// - a low edge is never inverted.

const level_bits = 8
const edge_bits = 28
const index_bits = edge_bits - 1
const edge_mask = (1 << edge_bits) - 1
const index_mask = (1 << index_bits) - 1
const leaf_level = (1 << level_bits) - 1

// A variable's place in the order. Level 0 is tested first.
pub type Level = Int where 0 <= it < leaf_level

// A yes-or-no function of the variables. Two from one store are == only if they're the same
// function.
pub type Diagram { edge: u32 }

pub const no = Diagram { edge: 0 }
pub const yes = Diagram { edge: 1 }

pub fn constant(value: Bool) -> Diagram {
  if value { yes } else { no }
}

pub fn Diagram.inverse(self) -> Diagram { Diagram { edge: @edge ^ 1 } }

// A node is one word, so that looking it up takes one load and one comparison.
type Node { word: u64 }

inline fn Node.new(level: Int, low: u32, high: u32) -> Node {
  require 0 <= level <= leaf_level, low <= edge_mask, high <= edge_mask
  claim result.level() == level and result.low() == low and result.high() == high by bits

  Node { word: (u64(level) << (2 * edge_bits)) | (u64(high) << edge_bits) | u64(low) }
}

inline fn Node.level(self) -> Int { Int(@word >> (2 * edge_bits)) }
inline fn Node.low(self) -> u32 { u32(@word & edge_mask) }
inline fn Node.high(self) -> u32 { u32((@word >> edge_bits) & edge_mask) }

// A call of `choose`, and its answer. No call that's remembered has a condition of 0.
type Memo { condition: u32 = 0, high: u32 = 0, low: u32 = 0, answer: u32 = 0 }

const first_room = 1 << 10
const min_nodes_to_reclaim = 1 << 14
const max_misses_per_node = 8
const prefetch_distance = 16

// How the budget is shared out. At least half of the slots are always empty, so a search soon ends.
const slots_per_node = 2
const nodes_per_memo = 2
const node_bytes = 8
const slot_bytes = 4
const memo_bytes = 16
const bytes_per_node = node_bytes + slots_per_node * slot_bytes + memo_bytes / nodes_per_memo

// The largest budget has as many nodes as an edge can name.
pub const min_budget = 1 << 10
pub const max_budget = bytes_per_node << index_bits
pub type Budget = Int where min_budget <= it <= max_budget

pub data OutOfNodes {}

pub type Store {
  pub readonly budget: Budget,
  // The first `count` are in use, and a node always comes after its children.
  nodes: List<Node>,
  count: Size,
  // Only the start of each table is used, enough for this many nodes. It doubles as needed, so
  // small diagrams stay in the processor's caches and never touch the rest of the budget.
  room: Size,
  // A hash table of the nodes, with linear probing. A slot is 0, or has a node's index below a few
  // bits of its hash, which save loading most of the nodes that don't match.
  slots: List<u32>,
  // Recent answers. Each one replaces whatever had the same hash.
  memos: List<Memo>,
  // How many calls the latest `choose` has worked out, because no memo had their answers.
  misses: Int = 0,
  // How many nodes the latest `compact` kept.
  survivors: Size = 0,
}
  claim @nodes.size * node_bytes + @slots.size * slot_bytes + @memos.size * memo_bytes <= @budget

pub fn Store.new(budget: Budget) -> Store {
  claim result.budget == budget

  capacity = budget / bytes_per_node
  var nodes = List.filled(capacity, Node { word: 0 })
  nodes[0] = Node(leaf_level, 0, 0)
  Store {
    budget,
    nodes,
    count: 1,
    room: min(first_room, capacity),
    slots: List.filled(capacity * slots_per_node, u32(0)),
    memos: List.filled(capacity / nodes_per_memo, Memo {}),
  }
}

inline fn Store.slots_in_use(self) -> Size { @room * slots_per_node }
inline fn Store.memos_in_use(self) -> Size { @room / nodes_per_memo }

// Doesn't count the leaf.
pub fn Store.node_count(self) -> Int { @count - 1 }

pub fn Store.variable(edit self, level: Level) -> Diagram {
  Diagram { edge: @node_for(level, no.edge, yes.edge) }
}

// Returns the function that's `if_yes` where the condition holds, and `if_no` elsewhere. If it runs
// out of nodes, the diagrams that were made earlier are unharmed.
pub fn Store.choose(edit self, condition: Diagram, if_yes: Diagram, if_no: Diagram) -> Diagram {
  claim never allocates

  @misses = 0
  Diagram { edge: @choose_edge(condition.edge, if_yes.edge, if_no.edge) }
}

pub fn Store.both(edit self, a: Diagram, b: Diagram) -> Diagram { @choose(a, b, no) }
pub fn Store.either(edit self, a: Diagram, b: Diagram) -> Diagram { @choose(a, yes, b) }
pub fn Store.differ(edit self, a: Diagram, b: Diagram) -> Diagram { @choose(a, b.inverse(), b) }

// Answers the calls that need no node, and puts the others in one standard form, so that calls
// which mean the same share a memo.
inline fn Store.choose_edge(edit self, condition: u32, if_yes: u32, if_no: u32) -> u32 {
  var test_edge = condition, high = if_yes, low = if_no
  if test_edge <= 1 {
    return if test_edge == 1 { high } else { low }
  }

  if (high ^ test_edge) <= 1 { high = high ^ test_edge ^ 1 }
  if (low ^ test_edge) <= 1 { low = low ^ test_edge }
  if high == low { return high }
  if (high | low) <= 1 { return test_edge ^ low }

  // "And", "or" and "exclusive or" take their operands in either order. Test the older one.
  if low <= 1 {
    if high < test_edge { (test_edge, high) = (high ^ low, test_edge ^ low) }
  } else if high <= 1 {
    if low < test_edge { (test_edge, low) = (low ^ high ^ 1, test_edge ^ high ^ 1) }
  } else if (high ^ low) == 1 and low < test_edge {
    (test_edge, high, low) = (low, test_edge ^ 1, test_edge)
  }

  if test_edge & 1 == 1 { (test_edge, high, low) = (test_edge ^ 1, low, high) }
  inverted = low & 1
  @expand(test_edge, high ^ inverted, low ^ inverted) ^ inverted
}

// Splits a call on the first variable that it tests. It recurses at most once for each level.
fn Store.expand(edit self, condition: u32, high: u32, low: u32) -> u32 {
  key = memo_hash(condition, high, low)
  @nodes.prefetch(condition >> 1)
  @nodes.prefetch(high >> 1)
  @nodes.prefetch(low >> 1)
  memo = @memos[scale(key, @memos_in_use())]
  if memo.condition == condition and memo.high == high and memo.low == low { return memo.answer }

  @count_miss()
  level = min(@level_of(condition), min(@level_of(high), @level_of(low)))
  (condition_0, condition_1) = @branches(condition, level)
  (high_0, high_1) = @branches(high, level)
  (low_0, low_1) = @branches(low, level)
  if_0 = @choose_edge(condition_0, high_0, low_0)
  if_1 = @choose_edge(condition_1, high_1, low_1)
  answer = @node_for(level, if_0, if_1)
  @memos[scale(key, @memos_in_use())] = Memo { condition, high, low, answer }
  answer
}

// A call can have far more parts than its answer has nodes. If they swamp the memos, the same parts
// are worked out again and again, for a time that's exponential in the number of levels. So they
// count toward the room that's needed, and too many of them is a way of running out.
inline fn Store.count_miss(edit self) {
  @misses += 1
  if @misses <= @room { return }
  if @room < @nodes.size {
    @grow()
  } else if @misses > max_misses_per_node * @room {
    fail OutOfNodes {}
  }
}

inline fn Store.level_of(self, edge: u32) -> Int { @nodes[edge >> 1].level() }

// Returns what a function becomes when the variable at `level` is 0, and when it's 1. The function
// mustn't test an earlier level.
inline fn Store.branches(self, edge: u32, level: Int) -> (u32, u32) {
  node = @nodes[edge >> 1]
  inverted = edge & 1
  if node.level() == level { (node.low() ^ inverted, node.high() ^ inverted) } else { (edge, edge) }
}

// Returns the one edge that tests `level` and goes on to these two, adding a node if it has to.
inline fn Store.node_for(edit self, level: Int, low: u32, high: u32) -> u32 {
  if low == high { return low }

  inverted = low & 1
  node = Node(level, low ^ inverted, high ^ inverted)
  (home, tag) = @home_of(node)
  var at = home
  while @slots[at] != 0 {
    index = @slots[at] ^ tag
    if index <= index_mask and @nodes[index] == node { return (index << 1) | inverted }
    at = @slot_after(at)
  }

  if @count == @nodes.size { fail OutOfNodes {} }
  index = u32(@count)
  @nodes[index] = node
  @slots[at] = tag | index
  @count += 1
  if @count == @room and @room < @nodes.size { @grow() }
  (index << 1) | inverted
}

fn Store.grow(edit self) {
  old_memos = @memos_in_use()
  @room = min(2 * @room, @nodes.size)
  @rebuild_slots()

  // A memo never moves down, so going backward doesn't overwrite one that has yet to move.
  for at in reverse 0..old_memos {
    memo = @memos[at]
    if memo.condition == 0 { continue }
    @memos[scale(memo_hash(memo.condition, memo.high, memo.low), @memos_in_use())] = memo
  }
}

// Returns the slot where the search for a node starts, and the bits of its hash that a slot keeps.
inline fn Store.home_of(self, node: Node) -> (Int, u32) {
  mixed = hash(node.word)
  (scale(mixed, @slots_in_use()), u32.wrap(mixed) & ~u32(index_mask))
}

inline fn Store.slot_after(self, at: Int) -> Int {
  if at + 1 == @slots_in_use() { 0 } else { at + 1 }
}

// The factor is 2^64 over the golden ratio.
inline fn hash(key: u64) -> u64 {
  factor = u64(0x9e37_79b9_7f4a_7c15)
  (key *% factor) ^ key.mul_high(factor)
}

inline fn memo_hash(condition: u32, high: u32, low: u32) -> u64 {
  hash(((u64(condition) << 32) | high) ^ hash(low))
}

// Maps a hash to a position in a table, whose size needn't be a power of two.
inline fn scale(mixed: u64, size: Size) -> Int { Int(mixed.mul_high(u64(size))) }

// Reclaiming early keeps the tables small. This waits until the nodes that have been made since the
// last time are enough to pay for it.
pub fn Store.is_worth_reclaiming(self) -> Bool {
  @count > max(min_nodes_to_reclaim, max(@room / 2, 3 * @survivors))
}

// Nodes are reclaimed in five stages: `start_marking`, `mark` for each diagram that will be used
// again, `compact`, `relocate` for each of those diagrams, and `resume`. The hash table has to be
// rebuilt anyway, so meanwhile slot i has a mark for node i, and then that node's new edge.
pub fn Store.start_marking(edit self) { @slots[..@count].fill(0) }

pub fn Store.mark(edit self, root: Diagram) { @slots[root.edge >> 1] = 1 }

// Frees every node that no marked diagram leads to, and slides the others down.
pub fn Store.compact(edit self) {
  @spread_marks()
  @slots[0] = no.edge
  var kept: Size = 1
  for index in 1..@count {
    if @slots[index] == 0 { continue }
    node = @nodes[index]
    @nodes[kept] = Node(node.level(), @moved(node.low()), @moved(node.high()))
    @slots[index] = u32(kept) << 1
    kept += 1
  }

  @count = kept
  @survivors = kept
}

// Parents come after their children, so one backward pass marks everything, with no stack.
fn Store.spread_marks(edit self) {
  for index in reverse 1..@count {
    if @slots[index] == 0 { continue }
    @slots[@nodes[index].low() >> 1] = 1
    @slots[@nodes[index].high() >> 1] = 1
  }
}

pub fn Store.relocate(self, root: Diagram) -> Diagram { Diagram { edge: @moved(root.edge) } }

inline fn Store.moved(self, edge: u32) -> u32 { @slots[edge >> 1] | (edge & 1) }

pub fn Store.resume(edit self) {
  @memos[..@memos_in_use()].fill(Memo {})
  @rebuild_slots()
}

fn Store.rebuild_slots(edit self) {
  @slots[..@slots_in_use()].fill(0)
  for index in 1..@count {
    if index + prefetch_distance < @count {
      @slots.prefetch(@home_of(@nodes[index + prefetch_distance]).0)
    }

    (home, tag) = @home_of(@nodes[index])
    var at = home
    while @slots[at] != 0 { at = @slot_after(at) }
    @slots[at] = tag | u32(index)
  }
}

// Follows a diagram to its answer. `values` has each level's value.
pub fn Store.evaluate(self, diagram: Diagram, values: [Bool]) -> Bool {
  var edge = diagram.edge
  while edge > 1 {
    level = @level_of(edge)
    (if_0, if_1) = @branches(edge, level)
    edge = if values[level] { if_1 } else { if_0 }
  }

  edge == 1
}

// Returns levels to set to 1, with all others at 0, for which two diagrams have different answers.
// It makes no nodes, so it works in a full store.
pub fn Store.separating_levels(self, first: Diagram, second: Diagram) -> List<Level> {
  require first != second

  var levels = List<Level>(), a = first.edge, b = second.edge

  // An edge's last bit is its answer when all the remaining variables are 0.
  while (a ^ b) & 1 == 0 {
    level = min(@level_of(a), @level_of(b))
    (a_0, a_1) = @branches(a, level)
    (b_0, b_1) = @branches(b, level)
    if a_0 == b_0 { levels.push(level) }
    (a, b) = if a_0 == b_0 { (a_1, b_1) } else { (a_0, b_0) }
  }

  levels
}
