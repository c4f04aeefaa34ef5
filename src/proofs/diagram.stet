// What has to be true of a store's tables, for its diagrams to mean what their claims say.
part of diagram

spec fn is_known(answers: [Bool], edge: u32) -> Bool { edge >> 1 < answers.size }

spec fn are_known(answers: [Bool], a: u32, b: u32, c: u32) -> Bool {
  is_known(answers, a) and is_known(answers, b) and is_known(answers, c)
}

spec fn answer_of(answers: [Bool], edge: u32) -> Bool {
  (is_known(answers, edge) and answers[edge >> 1]) != (edge & 1 == 1)
}

spec fn gives(answers: [Bool], edge: u32, answer: Bool) -> Bool {
  is_known(answers, edge) and answer_of(answers, edge) == answer
}

spec fn choice(answers: [Bool], condition: u32, high: u32, low: u32) -> Bool {
  if answer_of(answers, condition) { answer_of(answers, high) } else { answer_of(answers, low) }
}

spec fn node_answer(node: Node, answers: [Bool], probe: Assignment) -> Bool {
  answer_of(answers, if probe[node.level()] { node.high() } else { node.low() })
}

// Only the leaf is its own child.
spec fn node_is_right(node: Node, index: Int, answers: [Bool], probe: Assignment) -> Bool {
  0 <= index < answers.size
    and node.low() >> 1 < max(index, 1)
    and node.high() >> 1 < max(index, 1)
    and answers[index] == node_answer(node, answers, probe)
}

spec fn nodes_are_right(nodes: [Node], answers: [Bool], probe: Assignment) -> Bool {
  answers.size <= nodes.size
    and every index in 0..answers.size { node_is_right(nodes[index], index, answers, probe) }
}

// No slot leads to a node that has been freed, and no more slots are taken than there are nodes.
spec fn slots_are_right(slots: [u32], in_use: Int, count: Int) -> Bool {
  0 <= in_use <= slots.size
    and (every at in 0..in_use { slots[at] & index_mask < count })
    and slots[..in_use].count(slot => slot != 0) < count
}

// A search of the slots ends at this one, if not before.
spec fn empty_slot(slots: [u32]) -> Int {
  opaque

  require slots.count(slot => slot != 0) < slots.size
  claim 0 <= result < slots.size and slots[result] == 0

  slots.find_where(slot => slot == 0) else 0
}

spec fn steps_between(from: Int, to: Int, size: Int) -> Int {
  if from <= to { to - from } else { to + size - from }
}

spec fn memo_is_right(memo: Memo, answers: [Bool]) -> Bool {
  are_known(answers, memo.condition, memo.high, memo.low)
    and gives(answers, memo.answer, choice(answers, memo.condition, memo.high, memo.low))
}

spec fn memos_are_right(memos: [Memo], in_use: Int, answers: [Bool]) -> Bool {
  every at in 0..memos.size {
    memos[at].condition == 0 or (at < in_use and memo_is_right(memos[at], answers))
  }
}

spec fn Store.has_right_nodes(self) -> Bool { nodes_are_right(@nodes, @answers, @probe) }
spec fn Store.has_right_slots(self) -> Bool { slots_are_right(@slots, @slots_in_use(), @count) }
spec fn Store.has_right_memos(self) -> Bool { memos_are_right(@memos, @memos_in_use(), @answers) }

spec fn Store.has_misses_left(self) -> Bool { 0 <= @misses <= max_misses_per_node * @room }

// Says that the store is ready, and has only had nodes added.
spec fn Store.extends(self, earlier: Store) -> Bool {
  @is_ready()
    and @budget == earlier.budget
    and @probe == earlier.probe
    and earlier.answers.is_prefix_of(@answers)
}

spec fn has_marked_children(marks: [u32], node: Node, index: Int) -> Bool {
  marks.get(index) == 0 or (marks.get(node.low() >> 1) != 0 and marks.get(node.high() >> 1) != 0)
}

// Says that a node's slot has the edge to its new place, which has the same answer.
spec fn has_moved(slots: [u32], index: Int, before: [Bool], after: [Bool]) -> Bool {
  0 <= index < min(slots.size, before.size)
    and slots[index] & 1 == 0
    and gives(after, slots[index], before[index])
}

proof fn moved_edge_gives(slots: [u32], edge: u32, before: [Bool], after: [Bool]) {
  require has_moved(slots, edge >> 1, before, after)
  claim gives(after, slots[edge >> 1] | (edge & 1), answer_of(before, edge))
}

proof fn edge_gives(answers: [Bool], index: u32, inverted: u32) {
  require index < answers.size, index <= index_mask, inverted <= 1
  claim gives(answers, (index << 1) | inverted, answers[index] != (inverted == 1))
}

proof fn memos_stay_right(memos: [Memo], in_use: Int, answers: [Bool], more: [Bool]) {
  require memos_are_right(memos, in_use, answers), answers.is_prefix_of(more)
  claim memos_are_right(memos, in_use, more)
}

proof fn xor_inverts(answers: [Bool], edge: u32, inverted: u32) {
  require inverted <= 1
  claim (edge ^ inverted) >> 1 == edge >> 1
  claim answer_of(answers, edge ^ inverted) == (answer_of(answers, edge) != (inverted == 1))
}

proof fn constants_keep_choice(answers: [Bool], condition: u32, high: u32, low: u32) {
  require are_known(answers, condition, high, low), not answers[0]
  claim if (high ^ condition) <= 1 and answer_of(answers, condition) {
    answer_of(answers, high ^ condition ^ 1) == answer_of(answers, high)
  }

  claim if (high ^ condition) <= 1 { (high ^ condition ^ 1) <= 1 }
  claim if (low ^ condition) <= 1 and not answer_of(answers, condition) {
    answer_of(answers, low ^ condition) == answer_of(answers, low)
  }
}

proof fn order_keeps_choice(answers: [Bool], condition: u32, high: u32, low: u32) {
  require are_known(answers, condition, high, low), not answers[0], condition > 1, (high | low) > 1

  spec ordered = older_first(condition, high, low)
  claim are_known(answers, ordered.0, ordered.1, ordered.2) and ordered.0 > 1
  claim choice(answers, ordered.0, ordered.1, ordered.2) == choice(answers, condition, high, low)

  xor_inverts(answers, condition, 1)
  if low <= 1 {
    xor_inverts(answers, high, low)
  } else if high <= 1 {
    prove low ^ high ^ 1 == low ^ (high ^ 1) and condition ^ high ^ 1 == condition ^ (high ^ 1)
    xor_inverts(answers, low, high ^ 1)
  } else if (high ^ low) == 1 {
    xor_inverts(answers, low, 1)
  }
}
