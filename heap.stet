// A heap whose nodes are full, sorted blocks. No key in a node comes after any key in its children.
//
// It's kept as a few binary trees, much as a binomial heap is. A new block is a tree by itself, and
// two trees of the same size class are linked into one. So a push takes about two splits on average
// however large the heap is, and a key only moves toward a root as its turn comes near.

part proofs/heap

import ./block { Block, WideRow }
import ./network {
  Rank, Row, Rows, block_rows, block_size, copies, first_rank, is_sorted, lanes, last_rank,
  ranks_of,
}

// A position in `blocks` and `nodes`, or `no_node`. An optional would make a Node much larger.
pub type NodeId = Int
const no_node = -1

// The block's last key is repeated here, so that a path can be followed before its blocks load.
data Node<K: Plain> { last: K, left: NodeId = no_node, right: NodeId = no_node }

// A tree of size class n was made from 2^n blocks, and no path down it has more than n forks.
data Tree { root: NodeId, size_class: Int }

// A large tree is slow to take keys from, since each block that leaves needs a whole path of others
// from memory. So if at least half as many keys leave as arrive, a tree of this class is sorted
// into a chain while it's still in the cache. Most of its keys would have needed those splits
// anyway.
const chain_size_class = 8

const fetches_per_split = 8

pub type BlockHeap<R: Row> {
  pub readonly blocks: List<Rows<R>> = [],
  nodes: List<Node<R.Key>> = [],
  unused: List<NodeId> = [],
  // From the largest size class to the smallest.
  trees: List<Tree> = [],
  // How many blocks have left since a tree last reached `chain_size_class`.
  recent_pops: Int = 0,
  // For each node, whether it's in a tree, which node has it as a child, and its weight.
  is_used: ProofOnly<List<Bool>> = proof_only([]),
  parents: ProofOnly<List<NodeId>> = proof_only([]),
  weights: ProofOnly<List<Weight>> = proof_only([]),
}

pub fn BlockHeap.new() -> BlockHeap<R> {
  claim result.is_valid() and result.ranks().is_empty()

  BlockHeap {}
}

pub fn BlockHeap.is_empty(self) -> Bool {
  claim if @is_valid() { result == @ranks().is_empty() }

  proof if @is_valid() { has_keys_if_it_has_trees(self) }
  @trees.is_empty()
}

pub fn BlockHeap.is_mostly_unused(self) -> Bool { 2 * @unused.size > @blocks.size }

// Returns where all the blocks are, in no particular order.
internal fn BlockHeap.block_ids(self) -> List<NodeId> {
  proved require @is_valid()
  claim every id in result { 0 <= id < @blocks.size }
  claim @ranks() == result.flat_map(id => ranks_of(@blocks[id]))

  var is_used = List.filled(@blocks.size, true), ids = List<NodeId>()
  for at, id in @unused {
    invariant every other in 0..@blocks.size {
      is_used[other] == (@unused[..at].count_of(other) == 0)
    }

    is_used[id] = false
  }

  ids.reserve(@blocks.size)
  for id in 0..@blocks.size {
    invariant ranks_before(id, @blocks, @is_used) == ids.flat_map(other => ranks_of(@blocks[other]))

    if is_used[id] { ids.push(id) }
  }

  ids
}

// Changes how every key is written, which has to leave them in the same order. `change` is also
// given the stale rows of unused blocks.
internal inline fn BlockHeap.recode(edit self, change: fn(R) -> R) {
  proved require @is_valid()
  claim @has_shape_of(old self)
  claim every id in 0..@blocks.size {
    every i in 0..block_rows { identical(@blocks[id][i], change(old @blocks[id][i])) }
  }

  for id in 0..@blocks.size {
    for i in 0..block_rows { @blocks[id][i] = change(@blocks[id][i]) }
    @nodes[id].last = last_key(@blocks[id])
  }
}

// Adds a block of keys, which can be in any order.
internal inline fn BlockHeap.push(edit self, block: Rows<R>) {
  proved require @is_valid()
  claim @is_valid() and is_permutation(@ranks(), (old self).ranks() + ranks_of(block))

  id = @take_unused(block[0])
  spec before = self
  network.store(network.sorted(block), edit @blocks[id])
  @nodes[id] = Node { last: last_key(@blocks[id]) }
  @is_used = proof_only(@is_used.with_item_at(id, true))
  @parents = proof_only(@parents.with_item_at(id, no_node))
  @weights = proof_only(@weights.with_item_at(id, Weight { value: 1 }))
  proof adding_a_block(before.blocks, before.is_used, id, @blocks[id], block)
  @add_tree(id)
}

// Returns a node that's in no tree, and takes it off the list of those.
inline fn BlockHeap.take_unused(edit self, filler: R) -> NodeId {
  proved require @is_valid()
  claim @is_forest() and @lists_roots(no_node) and @lists_unused(result)
  claim 0 <= result < @blocks.size and not @is_used[result] and @ranks() == (old self).ranks()

  if @unused.pop() is some(id) { return id }
  @blocks.push([filler; block_rows])
  @nodes.push(Node { last: filler.key(0) })
  @is_used = proof_only(@is_used + [false])
  @parents = proof_only(@parents + [no_node])
  @weights = proof_only(@weights + [Weight { value: 1 }])
  @nodes.size - 1
}

fn BlockHeap.add_tree(edit self, leaf: NodeId) {
  proved require @is_forest() and @is_root(leaf) and @lists_roots(leaf) and @lists_unused(no_node)
  claim @is_valid() and is_permutation(@ranks(), (old self).ranks())

  var tree = Tree { root: leaf, size_class: 0 }
  while @trees.last() is some(other) and other.size_class == tree.size_class {
    decreases @trees.size
    invariant @is_forest()
      and @is_root(tree.root)
      and @lists_roots(tree.root)
      and @lists_unused(no_node)
    invariant is_permutation(@ranks(), (old self).ranks())

    tree = Tree { root: @link(other.root, tree.root, () => {}), size_class: tree.size_class + 1 }
    @trees.pop()
    if tree.size_class == chain_size_class {
      if 2 * @recent_pops >= 1 << chain_size_class { @make_chain(tree.root) }
      @recent_pops = 0
    }
  }

  @trees.push(tree)
}

// Moves the heap's first `block_size` keys to `block`, in order. The heap can't be empty.
//
// `prefetch` is given each of their tickets. The processor can only wait for a few loads at once,
// so those calls are spread among the splits that mend the heap.
//
// For proofs, it returns the rows that `widen` was given.
internal fn BlockHeap.pop(
  edit self,
  edit block: Block,
  widen: fn(R) -> WideRow,
  prefetch: fn(Int),
) -> ignorable ProofOnly<Rows<R>> {
  proved require @is_valid()
  claim @is_valid() and is_permutation((old self).ranks(), @ranks() + ranks_of(result))
  claim every b in 0..block_size {
    every a in 0..b { ranks_of(result)[a] <= ranks_of(result)[b] }
  }

  claim every rank in @ranks() { ranks_of(result)[block_size - 1] <= rank }
  claim every at in 0..block_size { block.key(at) == widen(result[at / lanes]).key(at % lanes) }

  at = @gather_first_keys()
  root = @trees[at].root
  proof roots_are_listed_once(self)
  proof block_is_sound(@blocks, @is_used, root)
  proof first_root_is_first(self, at)
  taken = read_sorted(@blocks[root], widen, edit block)
  spec gathered = self
  @free_root(root)
  prove every rank in @ranks() { gathered.last(root) <= rank } by {
    block_of_rank(@blocks, @is_used, @blocks.size, rank, gathered.last(root))
  }

  var fetched = 0
  rest = @link(@nodes[root].left, @nodes[root].right, () => {
    if fetched <= block_size - fetches_per_split {
      for k in 0..fetches_per_split { prefetch(block.tickets[fetched + k]) }
      fetched += fetches_per_split
    }
  })

  for ticket in block.tickets[fetched..] { prefetch(ticket) }
  if rest == no_node { @trees.remove(at) } else { @trees[at].root = rest }
  @recent_pops += 1
  taken
}

simd fn read_sorted<R: Row>(
  sorted: Rows<R>,
  widen: fn(R) -> WideRow,
  edit block: Block,
) -> ProofOnly<Rows<R>> {
  proved require is_sorted(sorted)
  claim is_permutation(ranks_of(result), ranks_of(sorted))
  claim every b in 0..block_size {
    every a in 0..b { ranks_of(result)[a] <= ranks_of(result)[b] }
  }

  claim ranks_of(result)[block_size - 1] == last_rank(sorted)
  claim every at in 0..block_size { block.key(at) == widen(result[at / lanes]).key(at % lanes) }

  rows = network.transposed(sorted)
  for i in 0..block_rows {
    invariant every at in 0..i * lanes { block.key(at) == widen(rows[at / lanes]).key(at % lanes) }

    block.set_row(i, widen(rows[i]))
  }

  proof network.reading_keeps_order(sorted, rows)
  proof_only(rows)
}

// Takes a root's keys out of the heap, which leaves its children as roots.
inline fn BlockHeap.free_root(edit self, root: NodeId) {
  spec node = old @nodes[root]
  proved require @is_forest() and @is_root(root) and @lists_unused(no_node)
  claim @is_forest() and @lists_unused(no_node)
  claim identical(@nodes, old @nodes) and identical(@blocks, old @blocks) and @trees == old @trees
  claim @is_used == (old @is_used).with_item_at(root, false)
  claim is_permutation((old self).ranks(), @ranks() + ranks_of(@blocks[root]))
  claim @can_link(node.left, node.right)
  claim every id in 0..@blocks.size {
    @is_root(id) == (id == node.left or id == node.right or (id != root and (old self).is_root(id)))
  }

  @unused.push(root)
  @is_used = proof_only(@is_used.with_item_at(root, false))
  @parents = proof_only(orphaned(@parents, root))
  proof removing_a_block(@blocks, old @is_used, root)
}

// Moves the heap's first `block_size` keys into one root, and returns the position of its tree.
fn BlockHeap.gather_first_keys(edit self) -> Size {
  proved require @is_valid()
  claim @is_valid() and is_permutation(@ranks(), (old self).ranks()) and result < @trees.size
  claim every at in 0..@trees.size {
    at == result or @last(@trees[result].root) <= @first(@trees[at].root)
  }

  proof roots_are_listed_once(self)

  // A root that starts after another one ends has none of them.
  var end = @nodes[@trees[0].root].last
  spec var ends_first = 0
  for at, tree in @trees {
    invariant 0 <= ends_first < @trees.size and R.rank_of(end) == @last(@trees[ends_first].root)

    if R.is_before(@nodes[tree.root].last, end) {
      end = @nodes[tree.root].last
      spec ends_first = at
    }
  }

  // Small trees go first. They're then in order among themselves, and need no more splits until
  // their first block leaves.
  var leader: Size? = none
  for at in reverse 0..@trees.size {
    invariant @is_forest()
      and @has_same_roots(old self)
      and is_permutation(@ranks(), (old self).ranks())
    invariant if leader is some(best) { at <= best < @trees.size }
    invariant if ends_first < at {
      @last(@trees[ends_first].root) == R.rank_of(end)
    } else {
      leader is some(best) and @last(@trees[best].root) <= R.rank_of(end)
    }

    invariant every done in at..@trees.size {
      start = @first(@trees[done].root)
      R.rank_of(end) < start
        or (leader is some(best) and (best == done or @last(@trees[best].root) <= start))
    }

    root = @trees[at].root
    proof starts_before_it_ends(self, root)
    if R.is_before(end, @first_key(root)) { continue }
    rival = leader else at
    (low, high) = @by_last_key(@trees[rival].root, root)
    if low != high and R.is_before(@first_key(high), @nodes[low].last) { @split_roots(low, high) }
    leader = if low == root { at } else { rival }
  }

  leader else panic("the root that ends first was passed over")
}

inline fn BlockHeap.split_roots(edit self, low: NodeId, high: NodeId) {
  proved require @is_forest() and @is_root(low) and @is_root(high) and low != high
  proved require @last(low) <= @last(high)
  claim @is_forest() and @has_same_roots(old self) and is_permutation(@ranks(), (old self).ranks())
  claim @is_split_of(old self, low, high)

  @split(low, high)
}

// Sorts a tree's keys, which leaves each node with at most one child.
fn BlockHeap.make_chain(edit self, root: NodeId) {
  proved require @is_forest() and @has(root)
  claim @is_forest() and @has_same_roots(old self) and is_permutation(@ranks(), (old self).ranks())

  var id = root
  for _ in 0..@nodes.size {
    id = @link_children(id)
    if id == no_node { return }
  }
}

// Leaves a node with at most one child, and returns that.
inline fn BlockHeap.link_children(edit self, id: NodeId) -> NodeId {
  proved require @is_forest() and @has(id)
  claim @is_forest() and @has_same_roots(old self) and is_permutation(@ranks(), (old self).ranks())
  claim result == no_node or @has(result)

  left = @nodes[id].left
  right = @nodes[id].right
  @nodes[id].left = no_node
  @nodes[id].right = no_node
  @parents = proof_only(orphaned(@parents, id))
  child = @link(left, right, () => {})
  @nodes[id].left = child
  @parents = proof_only(adopted(@parents, child, id))
  child
}

// Joins two trees, either of which may be empty, and returns the root of the result.
//
// The root that gets the lower half of the two blocks takes the other as a child, and its own two
// children are linked in turn. `meanwhile` is called between the splits.
fn BlockHeap.link(edit self, a: NodeId, b: NodeId, meanwhile: fn()) -> NodeId {
  spec weight = (old self).weight(a) + (old self).weight(b)
  proved require @is_forest() and @can_link(a, b)
  claim terminates
  claim @is_forest() and @has_same_lists(old self) and is_permutation(@ranks(), (old self).ranks())
  claim (result == a or result == b) and (result != no_node or a == b)
  claim every id in 0..@blocks.size {
    @is_root(id) == (id == result or (id != a and id != b and (old self).is_root(id)))
  }

  claim result == no_node or @first(result) >= (old self).floor(a, b)
  claim @weight(result) == weight and @is_unchanged_above(weight, old self)

  if a == no_node or b == no_node { return max(a, b) }
  spec floor = @floor(a, b)
  var (parent, child) = @by_last_key(a, b)
  root = parent
  loop {
    decreases @weight(parent) + @weight(child)
    invariant @is_forest()
      and @has_same_lists(old self)
      and is_permutation(@ranks(), (old self).ranks())
    invariant @can_adopt(parent, child) and child != root
    invariant every id in 0..@blocks.size {
      @is_root(id)
        == (id == root or id == child or (id != a and id != b and (old self).is_root(id)))
    }

    invariant child == a or child == b or not (old self).is_root(child)
    invariant floor <= @first(root) and floor <= @first(parent) and floor <= @first(child)
    invariant @is_unchanged_above(weight, old self)

    invariant if parent == root {
      @weight(parent) + @weight(child) == weight
    } else {
      @weight(parent) + @weight(child) < @weight(root) and @weight(root) == weight
    }

    proof starts_before_it_ends(self, parent)
    proof starts_before_it_ends(self, child)
    (parent, child) = @adopt(parent, child, meanwhile) else return root
  }
}

// Splits two blocks, and puts `child` under `parent`. If that had two children already, this
// returns them to be linked next, and the second is in no tree until then.
inline fn BlockHeap.adopt(
  edit self,
  parent: NodeId,
  child: NodeId,
  meanwhile: fn(),
) -> (NodeId, NodeId)? {
  proved require @is_forest() and @can_adopt(parent, child)
  claim @is_forest() and @has_same_lists(old self) and is_permutation(@ranks(), (old self).ranks())
  claim @is_split_of(old self, parent, child)
  claim every id in 0..@blocks.size {
    id == parent or id == child or identical(@nodes[id], old @nodes[id])
  }

  claim every id in 0..@blocks.size {
    @weight(id) == (old self).weight(id) + if id == parent { (old self).weight(child) } else { 0 }
  }

  claim if result is some(next) {
    @can_adopt(next.0, next.1)
      and not (old self).is_root(next.1)
      and (old self).last(parent) <= min(@first(next.0), @first(next.1))
      and @weight(next.0) + @weight(next.1) < (old self).weight(parent)
  }

  claim every id in 0..@blocks.size {
    @is_root(id)
      == ((id != child and (old self).is_root(id)) or (result is some(next) and id == next.1))
  }

  left = @nodes[parent].left
  right = @nodes[parent].right
  proof family_is_ordered(self, parent)
  var next: (NodeId, NodeId)? = none
  @nodes[parent].left = child
  if left == no_node or right == no_node {
    only = max(left, right)
    @nodes[parent].right = only
    if only != no_node { @prefetch(only) }
  } else {
    // The lower levels of a large heap are out of the cache, so the next two blocks load during a
    // split.
    @prefetch(left)
    @prefetch(right)
    pair = @by_last_key(left, right)
    @nodes[parent].right = pair.0
    @parents = proof_only(@parents.with_item_at(pair.1, no_node))
    next = pair
    meanwhile()
  }

  @parents = proof_only(@parents.with_item_at(child, parent))
  @weights =
    proof_only(@weights.with_item_at(parent, Weight { value: @weight(parent) + @weight(child) }))
  @split(parent, child)
  next
}

// Puts the node whose block ends earlier first, without a branch.
inline fn BlockHeap.by_last_key(self, a: NodeId, b: NodeId) -> (NodeId, NodeId) {
  claim result
    == if R.rank_of(@nodes[b].last) < R.rank_of(@nodes[a].last) { (b, a) } else { (a, b) }

  swapped_if(R.is_before(@nodes[b].last, @nodes[a].last), a, b)
}

inline fn swapped_if(swaps: Bool, a: NodeId, b: NodeId) -> (NodeId, NodeId) {
  claim result == if swaps { (b, a) } else { (a, b) }

  difference = (a ^ b) & -Int(swaps)
  (a ^ difference, b ^ difference)
}

// `high` has to be the node that ends later. Its last key then stays the same, and no key of `low`
// gets later, so both are still in order with their children.
simd fn BlockHeap.split(edit self, low: NodeId, high: NodeId) {
  proved require @has_sound_blocks() and @has(low) and @has(high) and low != high
  proved require @last(low) <= @last(high)
  claim @has_sound_blocks()
    and @has_same_lists(old self)
    and is_permutation(@ranks(), (old self).ranks())
  claim @is_split_of(old self, low, high)
    and @parents == old @parents
    and identical(@weights, old @weights)
  claim R.rank_of(@nodes[low].last) == @last(low)
  claim identical(@nodes, (old @nodes).with_item_at(low, Node {
    ..old @nodes[low],
    last: @nodes[low].last,
  }))

  (lower, upper) = network.split(@blocks[low], @blocks[high])
  proof splitting_blocks(@blocks, @is_used, low, high, lower, upper)
  network.store(lower, edit @blocks[low])
  network.store(upper, edit @blocks[high])
  @nodes[low].last = last_key(@blocks[low])
}

inline fn BlockHeap.first_key(self, id: NodeId) -> R.Key { @blocks[id][0].key(0) }

inline fn last_key<R: Row>(block: Rows<R>) -> R.Key { block[block_rows - 1].key(lanes - 1) }

// Starts loading a block into the cache.
inline fn BlockHeap.prefetch(self, id: NodeId) {
  @nodes.prefetch(id)
  for i in 0..block_rows { @blocks[id].prefetch(i) }
}

// The ranks of all the keys, in no particular order.
pub spec fn BlockHeap.ranks(self) -> [Rank] { ranks_before(@blocks.size, @blocks, @is_used) }

// Whether the trees are sound, and each node is either in one of them or listed as unused.
pub spec fn BlockHeap.is_valid(self) -> Bool {
  @is_forest() and @lists_roots(no_node) and @lists_unused(no_node)
}
