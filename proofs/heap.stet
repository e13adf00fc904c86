// Why the heap keeps its keys, and gives up the first of them.
//
// Each node knows its parent, for proofs. Keys can repeat, so their order doesn't rule out a cycle.
// But each node also has a weight, which is more than its children's put together, and so every
// node is under some root.

part of heap

spec data Weight { value: Int }

// The ranks of the keys in the used blocks before `end`.
spec fn ranks_before<R: Row>(end: Int, blocks: [Rows<R>], is_used: [Bool]) -> [Rank] {
  decreases end

  if not (0 < end <= min(blocks.size, is_used.size)) { return [] }
  earlier = ranks_before(end - 1, blocks, is_used)
  if is_used[end - 1] { earlier + ranks_of(blocks[end - 1]) } else { earlier }
}

spec fn all_ranks<R: Row>(blocks: [Rows<R>], is_used: [Bool]) -> [Rank] {
  ranks_before(blocks.size, blocks, is_used)
}

// Whether each used block is sorted.
spec fn are_sound<R: Row>(blocks: [Rows<R>], is_used: [Bool]) -> Bool {
  opaque

  is_used.size == blocks.size and every id in 0..blocks.size {
    if is_used[id] { is_sorted(blocks[id]) }
  }
}

spec fn BlockHeap.has_sound_blocks(self) -> Bool {
  @nodes.size == @blocks.size
    and @is_used.size == @blocks.size
    and @parents.size == @blocks.size
    and @weights.size == @blocks.size
    and are_sound(@blocks, @is_used)
}

spec fn BlockHeap.has(self, id: Int) -> Bool { 0 <= id < @is_used.size and @is_used[id] }

spec fn BlockHeap.is_root(self, id: Int) -> Bool { @is_under(id, no_node) }

spec fn BlockHeap.is_under(self, id: Int, parent: Int) -> Bool {
  @has(id) and id < @parents.size and @parents[id] == parent
}

spec fn BlockHeap.first(self, id: Int) -> Rank {
  if 0 <= id < @blocks.size { first_rank(@blocks[id]) } else { i128.max_value() }
}

spec fn BlockHeap.last(self, id: Int) -> Rank {
  if 0 <= id < @blocks.size { last_rank(@blocks[id]) } else { i128.max_value() }
}

spec fn BlockHeap.weight(self, id: Int) -> Int {
  if 0 <= id < @weights.size { @weights[id].value } else { 0 }
}

// How much more a node weighs than its children.
spec fn BlockHeap.spare_weight(self, id: Int) -> Int {
  if not (0 <= id < @nodes.size) { return 0 }
  @weight(id) - @weight(@nodes[id].left) - @weight(@nodes[id].right)
}

// No key of two trees comes before this.
spec fn BlockHeap.floor(self, a: Int, b: Int) -> Rank { min(@first(a), @first(b)) }

// Whether the used nodes form trees whose keys are in order.
spec fn BlockHeap.is_forest(self) -> Bool {
  @has_sound_blocks()
    and (every id in 0..@blocks.size {
      if @is_used[id] { R.rank_of(@nodes[id].last) == @last(id) }
    })
    and (every id in 0..@blocks.size {
      if @is_used[id] { @weight(id) > 0 and @spare_weight(id) > 0 }
    })
    and (every id in 0..@blocks.size {
      node = @nodes[id]
      if @is_used[id] {
        (node.left == no_node or (@is_under(node.left, id) and node.left != node.right))
          and (node.right == no_node or @is_under(node.right, id))
      }
    })
    and every id in 0..@blocks.size {
      parent = @parents[id]
      if @is_used[id] and parent != no_node {
        @has(parent)
          and (@nodes[parent].left == id or @nodes[parent].right == id)
          and @last(parent) <= @first(id)
      }
    }
}

// Whether `trees` has each root but one once, and nothing else.
spec fn BlockHeap.lists_roots(self, missing: Int) -> Bool {
  (every tree in @trees { 0 <= tree.root < @blocks.size }) and every id in 0..@blocks.size {
    @trees.count(tree => tree.root == id) == Int(id != missing and @is_root(id))
  }
}

// Whether `unused` has each unused node but one once, and nothing else.
spec fn BlockHeap.lists_unused(self, missing: Int) -> Bool {
  (every id in @unused { 0 <= id < @blocks.size })
    and every id in 0..@blocks.size { @unused.count_of(id) == Int(id != missing and not @has(id)) }
}

spec fn BlockHeap.has_same_lists(self, before: BlockHeap<R>) -> Bool {
  @blocks.size == before.blocks.size
    and identical(@is_used, before.is_used)
    and identical(@unused, before.unused)
    and identical(@trees, before.trees)
}

spec fn BlockHeap.has_same_roots(self, before: BlockHeap<R>) -> Bool {
  @has_same_lists(before) and every id in 0..@blocks.size { @is_root(id) == before.is_root(id) }
}

// Whether just the keys have changed, and each node repeats its new last key.
pub spec fn BlockHeap.has_shape_of(self, before: BlockHeap<R>) -> Bool {
  @has_same_lists(before)
    and identical(@parents, before.parents)
    and identical(@weights, before.weights)
    and @nodes.size == @blocks.size
    and before.nodes.size == @blocks.size
    and every id in 0..@blocks.size {
      @nodes[id].left == before.nodes[id].left
        and @nodes[id].right == before.nodes[id].right
        and R.rank_of(@nodes[id].last) == @last(id)
    }
}

spec fn BlockHeap.can_link(self, a: Int, b: Int) -> Bool {
  (a == no_node or (@is_root(a) and a != b)) and (b == no_node or @is_root(b))
}

// Whether a root could go under a node, given the keys and the weight of that node's parent.
spec fn BlockHeap.can_adopt(self, parent: Int, child: Int) -> Bool {
  @has(parent)
    and @is_root(child)
    and parent != child
    and @last(parent) <= @last(child)
    and (@is_root(parent)
      or (parent < @parents.size
        and @last(@parents[parent]) <= @first(child)
        and @weight(child) < @spare_weight(@parents[parent])))
}

spec fn BlockHeap.is_split_of(self, before: BlockHeap<R>, low: Int, high: Int) -> Bool {
  @first(low) >= before.floor(low, high)
    and @first(low) <= @last(low) <= min(before.last(low), @first(high))
    and @last(high) == before.last(high)
    and @blocks.size == before.blocks.size
    and every id in 0..@blocks.size {
      id == low or id == high or identical(@blocks[id], before.blocks[id])
    }
}

spec fn BlockHeap.is_unchanged_above(self, weight: Int, before: BlockHeap<R>) -> Bool {
  every id in 0..min(min(@blocks.size, @nodes.size), min(before.blocks.size, before.nodes.size)) {
    if before.weight(id) > weight {
      identical(@blocks[id], before.blocks[id])
        and identical(@nodes[id], before.nodes[id])
        and @weight(id) == before.weight(id)
    }
  }
}

spec fn heaviest(weights: [Weight]) -> Int {
  opaque

  claim every weight in weights { weight.value <= result }

  last = weights.last() else return 0
  max(heaviest(weights[..weights.size - 1]), last.value)
}

spec fn orphaned(parents: [NodeId], id: Int) -> [NodeId] {
  opaque

  claim result.size == parents.size
  claim every at in 0..parents.size {
    result[at] == if parents[at] == id { no_node } else { parents[at] }
  }

  parents.map(parent => if parent == id { no_node } else { parent })
}

spec fn adopted(parents: [NodeId], child: Int, parent: Int) -> [NodeId] {
  if 0 <= child < parents.size { parents.with_item_at(child, parent) } else { parents }
}

// These are about the blocks alone.

spec fn used_copies<R: Row>(blocks: [Rows<R>], is_used: [Bool], id: Int, rank: Rank) -> Int {
  if 0 <= id < min(blocks.size, is_used.size) and is_used[id] {
    ranks_of(blocks[id]).count_of(rank)
  } else {
    0
  }
}

proof fn changing_a_block<R: Row>(
  a: [Rows<R>],
  a_used: [Bool],
  b: [Rows<R>],
  b_used: [Bool],
  id: Int,
  end: Int,
  rank: Rank,
) {
  require 0 <= end <= min(min(a.size, a_used.size), min(b.size, b_used.size)), id >= 0
  require every other in 0..end {
    other == id or (identical(a[other], b[other]) and a_used[other] == b_used[other])
  }

  decreases end
  claim ranks_before(end, b, b_used).count_of(rank) - ranks_before(end, a, a_used).count_of(rank)
    == if id < end {
      used_copies(b, b_used, id, rank) - used_copies(a, a_used, id, rank)
    } else {
      0
    }

  if end > 0 { changing_a_block(a, a_used, b, b_used, id, end - 1, rank) }
}

proof fn removing_a_block<R: Row>(blocks: [Rows<R>], is_used: [Bool], id: Int) {
  require are_sound(blocks, is_used),
    is_used.size == blocks.size,
    0 <= id < blocks.size,
    is_used[id]

  now_used = is_used.with_item_at(id, false)
  claim are_sound(blocks, now_used)
  claim is_permutation(
    all_ranks(blocks, is_used),
    all_ranks(blocks, now_used) + ranks_of(blocks[id]),
  )

  prove every rank: Rank {
    all_ranks(blocks, is_used).count_of(rank)
      == (all_ranks(blocks, now_used) + ranks_of(blocks[id])).count_of(rank)
  } by {
    changing_a_block(blocks, is_used, blocks, now_used, id, blocks.size, rank)
  }
}

proof fn adding_a_block<R: Row>(
  blocks: [Rows<R>],
  is_used: [Bool],
  id: Int,
  sorted: Rows<R>,
  block: Rows<R>,
) {
  require are_sound(blocks, is_used),
    is_used.size == blocks.size,
    0 <= id < blocks.size,
    not is_used[id]
  require is_sorted(sorted), every rank: Rank { copies(sorted, rank) == copies(block, rank) }

  (after, now_used) = (blocks.with_item_at(id, sorted), is_used.with_item_at(id, true))
  claim are_sound(after, now_used)
  claim is_permutation(all_ranks(after, now_used), all_ranks(blocks, is_used) + ranks_of(block))

  prove every rank: Rank {
    all_ranks(after, now_used).count_of(rank)
      == (all_ranks(blocks, is_used) + ranks_of(block)).count_of(rank)
  } by {
    changing_a_block(blocks, is_used, after, now_used, id, blocks.size, rank)
    network.copies_are_counted(sorted, rank)
    network.copies_are_counted(block, rank)
  }
}

proof fn block_is_sound<R: Row>(blocks: [Rows<R>], is_used: [Bool], id: Int) {
  require are_sound(blocks, is_used),
    is_used.size == blocks.size,
    0 <= id < blocks.size,
    is_used[id]
  claim is_sorted(blocks[id]) and first_rank(blocks[id]) <= last_rank(blocks[id])
}

proof fn splitting_blocks<R: Row>(
  blocks: [Rows<R>],
  is_used: [Bool],
  low: Int,
  high: Int,
  lower: Rows<R>,
  upper: Rows<R>,
) {
  require are_sound(blocks, is_used),
    is_used.size == blocks.size,
    0 <= low < blocks.size,
    0 <= high < blocks.size
  require is_used[low],
    is_used[high],
    low != high,
    last_rank(blocks[low]) <= last_rank(blocks[high])
  require is_sorted(lower), is_sorted(upper), last_rank(lower) <= first_rank(upper)
  require every rank: Rank {
    copies(lower, rank) + copies(upper, rank)
      == copies(blocks[low], rank) + copies(blocks[high], rank)
  }

  after = blocks.with_item_at(low, lower).with_item_at(high, upper)
  claim are_sound(after, is_used)
    and is_permutation(all_ranks(after, is_used), all_ranks(blocks, is_used))
  claim min(first_rank(blocks[low]), first_rank(blocks[high]))
    <= first_rank(lower)
    <= last_rank(lower)
  claim last_rank(lower) <= last_rank(blocks[low]) and last_rank(upper) == last_rank(blocks[high])

  halfway = blocks.with_item_at(low, lower)
  prove every rank: Rank {
    all_ranks(after, is_used).count_of(rank) == all_ranks(blocks, is_used).count_of(rank)
  } by {
    changing_a_block(blocks, is_used, halfway, is_used, low, blocks.size, rank)
    changing_a_block(halfway, is_used, after, is_used, high, blocks.size, rank)
    network.copies_are_counted(lower, rank)
    network.copies_are_counted(upper, rank)
    network.copies_are_counted(blocks[low], rank)
    network.copies_are_counted(blocks[high], rank)
  }

  block_is_sound(after, is_used, low)
  network.halves_have_ends(blocks[low], blocks[high], lower, upper)
}

// A limit that's before each used block is before all of their keys.
proof fn block_of_rank<R: Row>(
  blocks: [Rows<R>],
  is_used: [Bool],
  end: Int,
  rank: Rank,
  limit: Rank,
) {
  require are_sound(blocks, is_used),
    0 <= end <= blocks.size,
    is_used.size == blocks.size,
    rank < limit
  require every id in 0..end {
    if is_used[id] { limit <= first_rank(blocks[id]) }
  }

  decreases end
  claim not ranks_before(end, blocks, is_used).has(rank)

  if end > 0 {
    block_of_rank(blocks, is_used, end - 1, rank, limit)
    if is_used[end - 1] {
      network.ends_are_bounds(blocks[end - 1])
      network.copies_are_counted(blocks[end - 1], rank)
    }
  }
}

// These are about the trees.

proof fn starts_before_it_ends<R: Row>(heap: BlockHeap<R>, id: Int) {
  require heap.has_sound_blocks(), heap.has(id)
  claim heap.first(id) <= heap.last(id)
}

proof fn family_is_ordered<R: Row>(heap: BlockHeap<R>, id: Int) {
  require heap.is_forest(), heap.has(id)

  node = heap.nodes[id]
  claim heap.first(id) <= heap.last(id)
  claim node.left == no_node or heap.last(id) <= heap.first(node.left) <= heap.last(node.left)
  claim node.right == no_node or heap.last(id) <= heap.first(node.right) <= heap.last(node.right)

  starts_before_it_ends(heap, id)
}

proof fn roots_are_listed_once<R: Row>(heap: BlockHeap<R>) {
  require heap.lists_roots(no_node)
  claim every at in 0..heap.trees.size { heap.is_root(heap.trees[at].root) }
  claim every b in 0..heap.trees.size {
    every a in 0..b { heap.trees[a].root != heap.trees[b].root }
  }
}

// A node comes after a limit if every root but one does, and that one ends there.
proof fn is_after_roots<R: Row>(heap: BlockHeap<R>, id: Int, leader: Int, limit: Rank) {
  require heap.is_forest(), heap.has(id), id != leader, heap.last(leader) == limit
  require every root in 0..heap.blocks.size {
    if heap.is_root(root) and root != leader { limit <= heap.first(root) }
  }

  decreases heaviest(heap.weights) - heap.weight(id)
  claim limit <= heap.first(id)

  parent = heap.parents[id]
  if parent != no_node and parent != leader {
    starts_before_it_ends(heap, id)
    is_after_roots(heap, parent, leader, limit)
  }
}

proof fn first_root_is_first<R: Row>(heap: BlockHeap<R>, at: Int) {
  require heap.is_valid(), 0 <= at < heap.trees.size

  leader = heap.trees[at].root

  require every other in 0..heap.trees.size {
    other == at or heap.last(leader) <= heap.first(heap.trees[other].root)
  }

  claim every id in 0..heap.blocks.size {
    if heap.has(id) and id != leader { heap.last(leader) <= heap.first(id) }
  }

  prove every id in 0..heap.blocks.size {
    if heap.has(id) and id != leader { heap.last(leader) <= heap.first(id) }
  } by {
    is_after_roots(heap, id, leader, heap.last(leader))
  }
}

proof fn has_a_root<R: Row>(heap: BlockHeap<R>, id: Int) {
  require heap.is_valid(), heap.has(id)
  decreases heaviest(heap.weights) - heap.weight(id)
  claim heap.trees.size > 0

  if heap.parents[id] != no_node { has_a_root(heap, heap.parents[id]) }
}

proof fn used_blocks_have_keys<R: Row>(blocks: [Rows<R>], is_used: [Bool], end: Int) {
  require 0 <= end <= blocks.size, is_used.size == blocks.size
  decreases end
  claim ranks_before(end, blocks, is_used).is_empty() == every id in 0..end { not is_used[id] }

  if end > 0 { used_blocks_have_keys(blocks, is_used, end - 1) }
}

proof fn has_keys_if_it_has_trees<R: Row>(heap: BlockHeap<R>) {
  require heap.is_valid()
  claim heap.trees.is_empty() == heap.ranks().is_empty()

  used_blocks_have_keys(heap.blocks, heap.is_used, heap.blocks.size)
  if heap.trees.is_empty() {
    prove every id in 0..heap.blocks.size { not heap.is_used[id] } by { has_a_root(heap, id) }
  } else {
    roots_are_listed_once(heap)
  }
}

// Writing each key another way leaves a heap valid, if the keys stay in the same order.
pub proof fn recoding_keeps_order<R: Row>(
  before: BlockHeap<R>,
  after: BlockHeap<R>,
  recoded: fn(Rank) -> Rank,
) {
  require before.is_valid(), after.has_shape_of(before)
  require every id in 0..before.blocks.size {
    are_recoded(before.blocks[id], after.blocks[id], recoded)
  }

  require every a in before.ranks() {
    every b in before.ranks() { (a < b) == (recoded(a) < recoded(b)) }
  }

  claim after.is_valid() and after.ranks() == before.ranks().map(recoded)

  size = before.blocks.size
  recoding_blocks(before.blocks, after.blocks, before.is_used, size, recoded)
  prove every id in 0..size {
    every i in 0..block_rows {
      every k in 0..lanes {
        if before.is_used[id] { before.ranks().has(before.blocks[id][i].rank(k)) }
      }
    }
  } by {
    block_is_among(before.blocks, before.is_used, id, i, k)
  }

  prove every id in 0..size {
    if before.is_used[id] { is_sorted(after.blocks[id]) }
  } by {
    network.same_order_is_sorted(before.blocks[id], after.blocks[id])
  }

  prove every id in 0..size {
    every other in 0..size {
      if before.is_used[id] and before.is_used[other] and before.last(id) <= before.first(other) {
        after.last(id) <= after.first(other)
      }
    }
  }
}

pub spec fn are_recoded<R: Row>(
  before: Rows<R>,
  after: Rows<R>,
  recoded: fn(Rank) -> Rank,
) -> Bool {
  every i in 0..block_rows {
    every k in 0..lanes { after[i].rank(k) == recoded(before[i].rank(k)) }
  }
}

proof fn recoding_blocks<R: Row>(
  before: [Rows<R>],
  after: [Rows<R>],
  is_used: [Bool],
  end: Int,
  recoded: fn(Rank) -> Rank,
) {
  require 0 <= end <= before.size, after.size == before.size, is_used.size == before.size
  require every id in 0..before.size { are_recoded(before[id], after[id], recoded) }
  decreases end
  claim ranks_before(end, after, is_used) == ranks_before(end, before, is_used).map(recoded)

  if end > 0 { recoding_blocks(before, after, is_used, end - 1, recoded) }
}

proof fn block_is_among<R: Row>(
  blocks: [Rows<R>],
  is_used: [Bool],
  id: Int,
  row: Int,
  lane: network.Lane,
) {
  require is_used.size == blocks.size, 0 <= id < blocks.size, is_used[id], 0 <= row < block_rows

  rank = blocks[id][row].rank(lane)
  claim all_ranks(blocks, is_used).has(rank)

  prove ranks_of(blocks[id])[row * lanes + lane] == rank
  changing_a_block(blocks, is_used, blocks, is_used.with_item_at(id, false), id, blocks.size, rank)
}
