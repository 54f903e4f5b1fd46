// Moves a row of bytes, which a `simd fn` keeps in registers, from and to a buffer.

pub inline fn load<n>(bytes: [u8], at: Size) -> [u8; n] {
  claim at + n <= bytes.size and every k in 0..n { result[k] == bytes[at + k] }

  part = bytes[at..at + n]
  var row = [u8(0); n]
  for k in 0..n { row[k] = part[k] }
  row
}

pub inline fn store<n>(edit bytes: [u8], at: Size, row: [u8; n]) {
  claim at + n <= bytes.size
  claim every i in 0..bytes.size {
    bytes[i] == if at <= i < at + n { row[i - at] } else { (old bytes)[i] }
  }

  edit part = bytes[at..at + n]
  for k in 0..n { part[k] = row[k] }
}
