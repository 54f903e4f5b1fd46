part of coder

// These bytes were encoded onto the end of `before`.
spec fn has_added(before: [u8], after: [u8], bytes: [u8]) -> Bool {
  before.is_prefix_of(after)
    and spells(after[before.size..], bytes)
    and after.size <= before.size + bytes.size + bytes.size.ceil_div(segment_size)
}

spec fn Encoder.has_surveyed(self, batch: [u8]) -> Bool {
  every i in 0..min(batch.size.ceil_div(segment_size), batch_segments) {
    @tallies[i].quads == 0 or @tallies[i].covers(segment_of(batch, i))
  }
}

spec fn is_form(tag: u8, input: [u8], segment: [u8]) -> Bool {
  starts_with_form(tag, input, segment) and size_of_form(tag, input, segment.size) == input.size
}

// The last three bytes of `head` start a sparse form, which has these positions so far.
spec fn has_listed(head: [u8], out: [u8], segment: [u8], positions: [Int]) -> Bool {
  head.size >= 3
    and head.is_prefix_of(out)
    and out.size == head.size + 3 * positions.size
    and lists(out[head.size - 3..], segment, positions)
}

proof fn no_others_between(segment: [u8], common: u8, start: Int, left: u64, done: Int, next: Int) {
  require 0 <= start <= segment.size - 64, 0 <= done <= 64, 0 <= next <= 64
  require every k in 0..64 {
    has_bit(left, k) == (k >= done and segment[start + k] != common)
  }

  require every k in 0..next { not has_bit(left, k) }
  require next == 64 or has_bit(left, next)
  claim done <= next
    and others(segment, common, start + next) == others(segment, common, start + done)

  prove every k in done..next + 1 {
    others(segment, common, start + k) == others(segment, common, start + done)
  }
}

// What comes after a segment doesn't change it.
proof fn form_is_kept(tag: u8, input: [u8], longer: [u8], segment: [u8]) {
  require starts_with_form(tag, input, segment), input.is_prefix_of(longer)
  claim starts_with_form(tag, longer, segment)
  claim size_of_form(tag, longer, segment.size) == size_of_form(tag, input, segment.size)

  prove every lengths: Lengths {
    if huffman.spells(input, lengths, segment) {
      huffman.spells(longer, lengths, segment) and huffman.size_in(longer) == huffman.size_in(input)
    }
  } by {
    huffman.spelling_is_kept(input, longer, lengths, segment)
  }
}

proof fn spellings_join(a: [u8], b: [u8], first: [u8], rest: [u8]) {
  require spells(a, first), spells(b, rest), first.size % segment_size == 0
  decreases first.size
  claim spells(a + b, first + rest)

  if first.size > 0 {
    segment = first[..segment_size]
    size = 1 + size_of_form(a[0], a[1..], segment_size)
    form_is_kept(a[0], a[1..], (a + b)[1..], segment)
    spellings_join(a[size..], b, first[segment_size..], rest)
  }
}

proof fn additions_join(start: [u8], middle: [u8], end: [u8], first: [u8], rest: [u8]) {
  require has_added(start, middle, first),
    has_added(middle, end, rest),
    first.size % segment_size == 0
  claim has_added(start, end, first + rest)

  spellings_join(middle[start.size..], end[middle.size..], first, rest)
}

// The first bytes are right, and the rest of the input spells the others.
spec fn has_decoded(input: [u8], at: Int, original: [u8], to: [u8], done: Int) -> Bool {
  0 <= at <= input.size
    and 0 <= done <= min(original.size, to.size)
    and to[..done] == original[..done]
    and spells(input[at..], original[done..])
}

// Each byte is right, or else is still the common one and isn't among the first few others.
spec fn has_patched(to: [u8], original: [u8], common: u8, done: Int) -> Bool {
  positions = others(original, common, original.size)
  to.size == original.size
    and (every at in 0..to.size { to[at] == original[at] or to[at] == common })
    and every i in 0..min(done, positions.size) { to[positions[i]] == original[positions[i]] }
}
