// Chooses the length of each byte value's Huffman code.
import sorted/numbers
import ./counting { Counts }

// Short enough that a decoder finds any code with one lookup in a small table.
pub const max_length = 11

// A length of 0 means that the value has no code.
pub type Length = u8 where it <= max_length
pub type Lengths = [Length; 256]

// Returns the lengths of a prefix code for the values that occur, or none if there are fewer than
// two. Every string of bits starts with one of its codes.
pub fn choose(counts: Counts) -> Lengths? {
  // A key has a count above its value, so that sorting puts the rarest first.
  var keys = [u32(0); 256], used = 0
  for value, count in counts {
    keys[used] = (u32(count) << 8) | u32(value)
    used += Int(count > 0)
  }

  if used < 2 { return none }
  numbers.sort_u32s(edit keys[..used])

  var leaves = leaves_by_depth(keys[..used])
  make_room(edit leaves)

  var lengths: Lengths = [0; 256], next = 0
  for length in reverse 1..=max_length {
    for key in keys[next..next + leaves[length]] { lengths[key & 0xff] = u8(length) }
    next += leaves[length]
  }

  lengths
}

// Builds Huffman's tree, and counts the leaves at each depth. Deeper ones count as `max_length`.
fn leaves_by_depth(keys: [u32]) -> [Int; max_length + 1] {
  require 2 <= keys.size <= 256

  // Branches are made in order of weight, so the lightest thing left is either the next leaf or
  // the next branch. Both lists end in a weight that's never the lighter.
  var leaf_weights = [u32.max_value(); 257], branch_weights = [u32.max_value(); 256]
  for i, key in keys { leaf_weights[i] = key >> 8 }

  var parents = [u8(0); 256], leaf = 0, branch = 0
  root = keys.size - 2
  for made in 0..=root {
    var weight = u32(0)
    for _ in 0..2 {
      takes_leaf = leaf_weights[leaf] <= branch_weights[branch]
      weight += min(leaf_weights[leaf], branch_weights[branch])
      parents[branch] = u8(made)  // If the branch isn't taken now, this is overwritten when it is.
      leaf += Int(takes_leaf)
      branch += Int(not takes_leaf)
    }

    branch_weights[made] = weight
  }

  // Start with the root's two leaves. Each other branch then turns a leaf into two deeper ones.
  var depths = [u8(0); 256], leaves = [0; max_length + 1]
  leaves[1] = 2
  for i in reverse 0..root {
    depth = depths[parents[i]] + 1
    depths[i] = depth
    leaves[min(depth, max_length)] -= 1
    leaves[min(depth + 1, max_length)] += 2
  }

  leaves
}

// Leaves that were raised to `max_length` overfill the tree. Each pass takes one of them away, and
// pairs it with the deepest leaf that can still be moved down.
fn make_room(edit leaves: [Int; max_length + 1]) {
  var excess = -(1 << max_length)
  for length in 1..=max_length { excess += leaves[length] << (max_length - length) }

  for _ in 0..excess {
    depth = leaves[..max_length].find_last_where(count => count > 0)
      else panic("256 codes of the greatest length can't overfill the tree")
    leaves[max_length] -= 1
    leaves[depth] -= 1
    leaves[depth + 1] += 2
  }
}
