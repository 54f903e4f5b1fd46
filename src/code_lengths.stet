// Chooses the length of each byte value's Huffman code. Building one tree is a long chain of steps
// that wait for each other, so this builds 32 side by side, one in each lane of a vector.
//
// A guard would stop a loop from being a vector instruction. So where the compiler can't see that
// an index or a sum is in range, it's masked or wraps, though in a real tree that changes nothing.
import masks
import cpu/simd
import cpu/simd512
import ./counting { Tally, segment_size }
import ./networks

// Short enough that a decoder finds any code with one lookup in a small table.
pub const max_length = 11

// A length of 0 means that the value has no code.
pub type Length = u8 where it <= max_length
pub type Lengths = [Length; 256]

pub const max_trees = networks.columns

// The weight of a leaf or branch that isn't there. It's heavier than a whole segment.
const absent = 0xffff

// A number for each tree.
type Row = [u32; max_trees]

type LeafCount = Int where 0 <= it <= 256

// The trees of a batch of segments. Leaves are ranked from the rarest, and branches are numbered as
// they're made, which is also by weight. A pair is a weight with the next one in its high half.
pub type Forest {
  // Each is a count less 1, so that 0 wraps to `absent` and sorts last.
  sorted: [[u16; max_trees]; 258] = [[0; max_trees]; 258],
  leaf_pairs: [Row; 257] = [[0; max_trees]; 257],
  branch_pairs: [Row; 257] = [[0; max_trees]; 257],

  // How many branches had a parent when each one was made.
  joined: [Row; 256] = [[0; max_trees]; 256],

  // How many codes are longer than each length.
  longer: [Row; max_length] = [[0; max_trees]; max_length],

  // The count of the commonest value, and the bits that all the bytes' codes take.
  pub readonly commonest: Row = [0; max_trees],
  pub readonly bits: Row = [0; max_trees],

  // For `lengths`, the next rank that's free for each count.
  ranks: [u8; segment_size + 1] = [0; segment_size + 1],
}

pub fn Forest.new() -> Forest { Forest {} }

// Builds a tree for each segment. One with fewer than two values has none, so only its `commonest`
// means anything. Without `makes_room`, codes that are too long are just cut to the limit. They
// can't be used then, but their `bits` are no more than any real code's.
pub simd fn Forest.build(edit self, tallies: [Tally], makes_room: Bool = true) {
  require tallies.size <= max_trees

  simd512.enable()
  simd.enable_gathers()
  most = @rank_leaves(tallies)
  @make_branches(most)
  excess = @count_depths()
  if makes_room { @make_room(excess) }
  @add_up_bits(most)
}

// Returns the most leaves that any tree has.
inline fn Forest.rank_leaves(edit self, tallies: [Tally]) -> LeafCount {
  var most_quads = 0
  for tally in tallies { most_quads = max(most_quads, tally.quads.count_ones()) }
  rows: LeafCount = (4 * most_quads).round_up(networks.step)
  for rank in 0..rows + 2 {
    for tree in 0..max_trees { @sorted[rank][tree] = absent }
  }

  for tree, tally in tallies {
    var quads = tally.quads
    for slot in 0..quads.count_ones() {
      first = 4 * (masks.first_set_bit(quads) & 63)
      quads = masks.clear_first_set_bit(quads)
      for k in 0..4 { @sorted[4 * slot + k][tree] = tally.counts[first + k] -% 1 }
    }
  }

  networks.sort_columns(edit @sorted[..256], rows)

  var leaves = [u32(0); max_trees], commonest = [u32(0); max_trees]
  for rank in 0..=rows {
    var count = [u32(0); max_trees], pair = [u32(0); max_trees]
    for tree in 0..max_trees {
      count[tree] = u32(@sorted[rank][tree] +% 1)
      pair[tree] = u32(@sorted[rank][tree].saturating_add(1))
        | (u32(@sorted[rank + 1][tree].saturating_add(1)) << 16)
    }

    for tree in 0..max_trees {
      leaves[tree] += min(count[tree], 1)
      commonest[tree] = max(commonest[tree], count[tree])
    }

    for tree in 0..max_trees { @leaf_pairs[rank][tree] = pair[tree] }
  }

  @longer[0] = leaves
  @commonest = commonest
  largest(leaves)
}

// Huffman's method: the two lightest things left are among the next two leaves and the next two
// branches. A tree that's finished goes on making branches, which nothing looks at.
inline fn Forest.make_branches(edit self, most: LeafCount) {
  var joined = [u32(0); max_trees], last = [u32(0); max_trees]
  @branch_pairs[0] = [u32.max_value(); max_trees]
  for made in 0..most - 1 {
    var leaves = [u32(0); max_trees], branches = [u32(0); max_trees], weight = [u32(0); max_trees]
    for tree in 0..max_trees { @joined[made][tree] = joined[tree] }
    for tree in 0..max_trees {
      leaves[tree] = @leaf_pairs[min(u32(2 * made) -% joined[tree], u32(most))][tree]
      branches[tree] = @branch_pairs[joined[tree] & 255][tree]
    }

    for tree in 0..max_trees {
      (leaf, next_leaf) = (leaves[tree] & 0xffff, leaves[tree] >> 16)
      (branch, next_branch) = (branches[tree] & 0xffff, branches[tree] >> 16)
      weight[tree] = min(min(leaf, next_branch) + min(branch, next_leaf), absent)
      joined[tree] +%= u32(branch < next_leaf) + u32(next_branch < leaf)
    }

    if made > 0 {
      for tree in 0..max_trees {
        @branch_pairs[made - 1][tree] = last[tree] | (weight[tree] <<% 16)
      }
    }

    for tree in 0..max_trees { @branch_pairs[made][tree] = weight[tree] | (absent << 16) }
    last = weight
  }
}

// Goes down from the root, a level at a time. The branches below a level are those that had a
// parent when its first branch was made. Returns how many are too deep to have leaves.
inline fn Forest.count_depths(edit self) -> Row {
  var first = [u32(0); max_trees]
  for tree in 0..max_trees { first[tree] = @longer[0][tree].saturating_sub(2) }
  for length in 1..max_length {
    var below = [u32(0); max_trees]
    for tree in 0..max_trees { below[tree] = @joined[first[tree] & 255][tree] }
    for tree in 0..max_trees { @longer[length][tree] = 2 *% first[tree] -% below[tree] }
    first = below
  }

  first
}

// Leaves that were raised to `max_length` overfill the tree. Each pass takes one of them away, and
// pairs it with the deepest leaf that can still be moved down.
inline fn Forest.make_room(edit self, excess: Row) {
  var longer = @longer
  for pass in 0..largest(excess) {
    var longest = [u32(0); max_trees]
    for tree in 0..max_trees {
      longest[tree] = if u32(pass) < excess[tree] { longer[max_length - 1][tree] } else { absent }
    }

    for length in reverse 1..max_length {
      for tree in 0..max_trees {
        count = longer[length][tree]
        changed = if longer[length - 1][tree] == count { count -% 1 } else { count +% 1 }
        longer[length][tree] = if count == longest[tree] { changed } else { count }
      }
    }
  }

  @longer = longer
}

// A byte takes a bit for each length that its code is longer than. The branches aren't needed any
// more, so their memory holds the running totals of the counts.
inline fn Forest.add_up_bits(edit self, most: LeafCount) {
  var total = [u32(0); max_trees], bits = [u32(0); max_trees]
  edit totals = @branch_pairs
  for rank in 0..=most {
    for tree in 0..max_trees { totals[rank][tree] = total[tree] }
    for tree in 0..max_trees { total[tree] += u32(@sorted[rank][tree] +% 1) }
  }

  for length in 0..max_length {
    for tree in 0..max_trees { bits[tree] +%= totals[min(@longer[length][tree], 256)][tree] }
  }

  @bits = bits
}

inline fn largest(row: Row) -> Size {
  var top = u32(0)
  for tree in 0..max_trees { top = max(top, row[tree]) }
  top
}

// Returns the lengths of a prefix code for the tally that the tree was built from. Every string of
// bits starts with one of its codes. Of values that are equally common, the lower ranks as rarer.
pub simd fn Forest.lengths(edit self, tree: Size, tally: Tally) -> Lengths {
  require tree < max_trees
  claim every value: u8 {
    if tally.has(value) { result[value] > 0 }
  }

  var by_rank = [u8(1); 256], lengths: Lengths = [0; 256]
  for length in 1..max_length {
    invariant every length_of_rank in by_rank { length_of_rank > 0 }

    count = @longer[length][tree]
    if count == 0 { break }
    last = u8(count - 1)
    for rank in 0..256 {
      by_rank[rank] = if u8(rank) <= last { u8(length + 1) } else { by_rank[rank] }
    }
  }

  for rank in reverse 0..Int(@longer[0][tree]) { @ranks[@sorted[rank][tree] +% 1] = u8(rank) }

  var quads = tally.quads
  while quads != 0 {
    first = 4 * masks.first_set_bit(quads)
    quads = masks.clear_first_set_bit(quads)
    for value in first..first + 4 {
      invariant every other: u8 {
        if tally.has(other) {
          lengths[other] > 0 or has_bit(quads, other / 4) or value <= other < first + 4
        }
      }

      count = tally.counts[value]
      rank = @ranks[count]
      @ranks[count] = rank +% 1
      lengths[value] = by_rank[rank] * u8(count > 0)
    }
  }

  lengths
}
