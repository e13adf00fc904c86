// A heap whose nodes are full, sorted blocks. No key in a node comes after any key in its children.
//
// It's kept as a few binary trees, much as a binomial heap is. A new block is a tree by itself, and
// two trees of the same rank are linked into one. So a push takes about two splits on average
// however large the heap is, and a key only moves toward a root as its turn comes near.
import ./block { Block, WideRow }
import ./network { Row, Rows, block_rows, block_size, lanes }

// A position in `blocks` and `nodes`, or `no_node`. An optional would make a Node much larger.
pub type NodeId = Int
const no_node = -1

// The block's last key is repeated here, so that a path can be followed before its blocks load.
data Node<K: Plain> { last: K, left: NodeId = no_node, right: NodeId = no_node }

// A tree of rank r was made from 2^r blocks, and no path down it has more than r forks.
data Tree { root: NodeId, rank: Int }

// A large tree is slow to take keys from, since each block that leaves needs a whole path of others
// from memory. So if at least half as many keys leave as arrive, a tree of this rank is sorted into
// a chain while it's still in the cache. Most of its keys would have needed those splits anyway.
const chain_rank = 8

const fetches_per_split = 8

pub type BlockHeap<R: Row> {
  pub readonly blocks: List<Rows<R>> = [],
  nodes: List<Node<R.Key>> = [],
  unused: List<NodeId> = [],
  // From the highest rank to the lowest.
  trees: List<Tree> = [],
  // How many blocks have left since a tree last reached `chain_rank`.
  recent_pops: Int = 0,
}

pub fn BlockHeap.new() -> BlockHeap<R> { BlockHeap {} }

pub fn BlockHeap.is_empty(self) -> Bool { @trees.is_empty() }

pub fn BlockHeap.is_mostly_unused(self) -> Bool { 2 * @unused.size > @blocks.size }

// Returns where all the blocks are, in no particular order.
pub fn BlockHeap.block_ids(self) -> List<NodeId> {
  var is_used = List.filled(@blocks.size, true), ids = List<NodeId>()
  for id in @unused { is_used[id] = false }
  ids.reserve(@blocks.size)
  for id in 0..@blocks.size {
    if is_used[id] { ids.push(id) }
  }

  ids
}

// Changes how every key is written, which has to leave them in the same order. `change` is also
// given the stale rows of unused blocks.
pub inline fn BlockHeap.recode(edit self, change: fn(R) -> R) {
  for id in 0..@blocks.size {
    for i in 0..block_rows { @blocks[id][i] = change(@blocks[id][i]) }
    @nodes[id].last = last_key(@blocks[id])
  }
}

// Adds a block of keys, which can be in any order.
pub inline fn BlockHeap.push(edit self, block: Rows<R>) {
  id = @unused.pop() else @add_node(block[0])
  network.store(network.sorted(block), edit @blocks[id])
  @add_tree(id)
}

fn BlockHeap.add_tree(edit self, leaf: NodeId) {
  @nodes[leaf] = Node { last: last_key(@blocks[leaf]) }
  var tree = Tree { root: leaf, rank: 0 }
  while @trees.last() is some(other) and other.rank == tree.rank {
    decreases @trees.size

    tree = Tree { root: @link(other.root, tree.root, () => {}), rank: tree.rank + 1 }
    @trees.pop()
    if tree.rank == chain_rank {
      if 2 * @recent_pops >= 1 << chain_rank { @make_chain(tree.root) }
      @recent_pops = 0
    }
  }

  @trees.push(tree)
}

// Moves the heap's first `block_size` keys to `block`, in order. The heap can't be empty.
//
// `prefetch` is given each of their tickets. The processor can only wait for a few loads at once,
// so those calls are spread among the splits that mend the heap.
pub fn BlockHeap.pop(edit self, edit block: Block, widen: fn(R) -> WideRow, prefetch: fn(Int)) {
  at = @gather_first_keys()
  root = @trees[at].root
  read_sorted(@blocks[root], widen, edit block)

  var fetched = 0
  rest = @link(@nodes[root].left, @nodes[root].right, () => {
    if fetched <= block_size - fetches_per_split {
      for k in 0..fetches_per_split { prefetch(block.tickets[fetched + k]) }
      fetched += fetches_per_split
    }
  })

  for ticket in block.tickets[fetched..] { prefetch(ticket) }
  if rest == no_node { @trees.remove(at) } else { @trees[at].root = rest }
  @unused.push(root)
  @recent_pops += 1
}

simd fn read_sorted<R: Row>(sorted: Rows<R>, widen: fn(R) -> WideRow, edit block: Block) {
  rows = network.transposed(sorted)
  for i in 0..block_rows { block.set_row(i, widen(rows[i])) }
}

inline fn BlockHeap.add_node(edit self, filler: R) -> NodeId {
  @blocks.push([filler; block_rows])
  @nodes.push(Node { last: filler.key(0) })
  @nodes.size - 1
}

// Moves the heap's first `block_size` keys into one root, and returns the position of its tree.
fn BlockHeap.gather_first_keys(edit self) -> Size {
  // A root that starts after another one ends has none of them.
  var end = @nodes[@trees[0].root].last
  for tree in @trees {
    if R.is_before(@nodes[tree.root].last, end) { end = @nodes[tree.root].last }
  }

  // Small trees go first. They're then in order among themselves, and need no more splits until
  // their first block leaves.
  var leader: Size? = none
  for at in reverse 0..@trees.size {
    root = @trees[at].root
    if R.is_before(end, @first_key(root)) { continue }
    rival = leader else at
    (low, high) = @by_last_key(@trees[rival].root, root)
    if low != high and R.is_before(@first_key(high), @nodes[low].last) { @split(low, high) }
    leader = if low == root { at } else { rival }
  }

  leader else panic("the root that ends first was passed over")
}

// Sorts a tree's keys, which leaves each node with at most one child.
fn BlockHeap.make_chain(edit self, root: NodeId) {
  var id = root
  for _ in 0..@nodes.size {
    next = @link(@nodes[id].left, @nodes[id].right, () => {})
    @nodes[id].left = next
    @nodes[id].right = no_node
    if next == no_node { return }
    id = next
  }
}

// Joins two trees, either of which may be empty, and returns the root of the result.
//
// The root that gets the lower half of the two blocks takes the other as a child, and its own two
// children are linked in turn. `meanwhile` is called between the splits.
fn BlockHeap.link(edit self, a: NodeId, b: NodeId, meanwhile: fn()) -> NodeId {
  if a == no_node or b == no_node { return max(a, b) }
  var (parent, child) = @by_last_key(a, b)
  root = parent
  for _ in 0..@nodes.size {
    left = @nodes[parent].left
    right = @nodes[parent].right
    @nodes[parent].left = child
    if left == no_node or right == no_node {
      only = max(left, right)
      @nodes[parent].right = only
      if only != no_node { @prefetch(only) }
      break
    }

    // The lower levels of a large heap are out of the cache, so the next two blocks load during a
    // split.
    @prefetch(left)
    @prefetch(right)
    next = @by_last_key(left, right)
    @nodes[parent].right = next.0
    meanwhile()
    @split(parent, child)
    (parent, child) = next
  }

  @split(parent, child)
  root
}

// Puts the node whose block ends earlier first, without a branch.
inline fn BlockHeap.by_last_key(self, a: NodeId, b: NodeId) -> (NodeId, NodeId) {
  difference = (a ^ b) & -Int(R.is_before(@nodes[b].last, @nodes[a].last))
  (a ^ difference, b ^ difference)
}

// `high` has to be the node that ends later. Its last key then stays the same, and no key of `low`
// gets later, so both are still in order with their children.
simd fn BlockHeap.split(edit self, low: NodeId, high: NodeId) {
  (lower, upper) = network.split(@blocks[low], @blocks[high])
  network.store(lower, edit @blocks[low])
  network.store(upper, edit @blocks[high])
  @nodes[low].last = last_key(@blocks[low])
}

inline fn BlockHeap.first_key(self, id: NodeId) -> R.Key { @blocks[id][0].key(0) }

inline fn last_key<R: Row>(block: Rows<R>) -> R.Key { block[block_rows - 1].key(lanes - 1) }

// Starts loading a block into the cache.
inline fn BlockHeap.prefetch(self, id: NodeId) {
  @nodes.prefetch(id)
  for i in 0..block_rows { @blocks[id].prefetch(i) }
}
