// Slow and obvious versions of the filters, as README.md defines them. They share no code with
// the real ones.
import random
import ./chains { Chain }

pub fn noise(size: Size, seed: u64) -> List<u8> {
  var rng = random.new(seed)
  List.filled_by(size, _ => u8(rng.below(256)))
}

pub fn split(width: Int, bytes: [u8]) -> List<u8> {
  elements = bytes.chunks(width).filter(element => element.size == width)
  var out = List<u8>()
  for plane in 0..width {
    for element in elements { out.push(element[plane]) }
  }

  out + bytes[out.size..].list()
}

pub fn swap_order(width: Int, bytes: [u8]) -> List<u8> {
  var out = List<u8>()
  for element in bytes.chunks(width) {
    out.append(if element.size == width { element.reversed() } else { element.list() })
  }

  out
}

pub fn split_bits(bytes: [u8]) -> List<u8> {
  whole = bytes.size / 8 * 8
  var out = List.filled(whole, u8(0)), written = 0
  for plane in 0..8 {
    for byte in bytes[..whole] {
      out[written / 8] |= ((byte >> plane) & 1) << (written % 8)
      written += 1
    }
  }

  out + bytes[whole..].list()
}

// Subtracts a byte at a time, with a borrow, as on paper.
pub fn subtract(width: Int, stride: Int, bytes: [u8]) -> List<u8> {
  var out = bytes.list()
  for element in stride..bytes.size / width {
    var borrow = 0
    for at in element * width..(element + 1) * width {
      difference = Int(bytes[at]) - Int(bytes[at - stride * width]) - borrow
      borrow = if difference < 0 { 1 } else { 0 }
      out[at] = u8(difference + 256 * borrow)
    }
  }

  out
}

pub fn apply(chain: Chain, bytes: [u8]) -> List<u8> {
  var out = bytes.list()
  for filter in chain.filters {
    out = match filter {
      :split(width) => split(width, out)
      :delta(width, stride) => subtract(width, stride, out)
      :swap(width) => swap_order(width, out)
      :bits => split_bits(out)
    }
  }

  out
}
