part of twins

proof fn multiple_of_a_multiple(size: Int, unit: Int, divisor: Int) {
  require size >= 0, is_multiple(size, unit), is_multiple(unit, divisor)
  claim is_multiple(size, divisor)
}

proof fn chains_join(first: [Filter], rest: [Filter], bytes: [u8]) {
  decreases first.size
  claim applied(first + rest, bytes) == applied(rest, applied(first, bytes))

  if first.size > 0 { chains_join(first[1..], rest, filtered(first[0], bytes)) }
}

proof fn twins_after(start: [Filter], a: [Filter], b: [Filter], unit: Int) {
  require are_twins(a, b, unit)
  claim are_twins(start + a, start + b, unit)
}

// Items that change places in pairs are only reordered. This is the step for the first `done`.
proof fn exchanges_permute<T: Exact>(a: [T], b: [T], partners: [Int], done: Int) {
  require a.size == b.size, partners.size == a.size, 0 <= done <= a.size
  require every i in 0..a.size { 0 <= partners[i] < a.size and partners[partners[i]] == i }
  require every i in 0..a.size {
    identical(b[i], if min(i, partners[i]) < done { a[partners[i]] } else { a[i] })
  }

  decreases done
  claim is_permutation(a, b)

  if done == 0 {} else {
    (i, j) = (done - 1, partners[done - 1])
    earlier = if j > i { b.with_item_at(i, b[j]).with_item_at(j, b[i]) } else { b }
    exchanges_permute(a, earlier, partners, done - 1)
  }
}

// Where a swap takes a byte from.
spec fn mirror(width: Int, size: Int, at: Int) -> Int {
  opaque

  require width >= 1

  if at < size / width * width { at / width * width + width - 1 - at % width } else { at }
}

proof fn byte_of_swap(width: Int, bytes: [u8], at: Int) {
  require width >= 1, 0 <= at < bytes.size
  claim 0 <= mirror(width, bytes.size, at) < bytes.size
  claim mirror(width, bytes.size, mirror(width, bytes.size, at)) == at
  claim swapped(width, bytes)[at] == bytes[mirror(width, bytes.size, at)]
}

// A swap does the same to a run of bytes as it would to that run by itself.
proof fn mirror_of_a_run(width: Int, size: Int, start: Int, run: Int, at: Int) {
  require width >= 1, start >= 0, start % width == 0, 0 <= at < run, start + run <= size
  require run % width == 0 or start + run == size
  claim mirror(width, size, start + at) == start + mirror(width, run, at)

  shifted_by_elements(width, start, at)
}

proof fn shifted_by_elements(width: Int, start: Int, at: Int) {
  require width >= 1, start >= 0, start % width == 0, at >= 0
  claim (start + at) / width * width == start + at / width * width
    and (start + at) % width == at % width
}

proof fn swap_keeps_counts(width: Int, bytes: [u8]) {
  require width >= 1
  claim counts_of(swapped(width, bytes)) == counts_of(bytes)

  partners = range_list(0, bytes.size).map(at => mirror(width, bytes.size, at))

  exchanges_permute(bytes, swapped(width, bytes), partners, bytes.size)
}

proof fn swap_within_segments(width: Int, bytes: [u8]) {
  require width >= 1, segment_size % width == 0
  claim are_alike(bytes, swapped(width, bytes))

  after = swapped(width, bytes)
  prove every i in 0..bytes.size.ceil_div(segment_size) {
    counts_of(segment_of(after, i)) == counts_of(segment_of(bytes, i))
  } by {
    (start, part) = (i * segment_size, segment_of(bytes, i))
    prove every at in 0..part.size { segment_of(after, i)[at] == swapped(width, part)[at] } by {
      mirror_of_a_run(width, bytes.size, start, part.size, at)
      byte_of_swap(width, bytes, start + at)
      byte_of_swap(width, part, at)
    }

    swap_keeps_counts(width, part)
  }
}

// The swap only puts the planes in another order, and each plane is whole segments.
proof fn swap_before_split(width: Int, record: Int, bytes: [u8]) {
  require width >= 1, record >= 1, record % width == 0, bytes.size % (record * segment_size) == 0
  claim are_alike(split(record, bytes), split(record, swapped(width, bytes)))

  (a, b) = (split(record, bytes), split(record, swapped(width, bytes)))
  per_plane = bytes.size / (record * segment_size)
  segments = record * per_plane
  if segments > 0 {
    partners = range_list(0, segments).map(i => partner(width, record, per_plane, i))
    prove every i in 0..segments {
      0 <= partners[i] < segments
        and partners[partners[i]] == i
        and tallies(b)[i] == tallies(a)[partners[i]]
    } by {
      segment_of_a_plane(width, record, per_plane, bytes, i)
    }

    exchanges_permute(tallies(a), tallies(b), partners, segments)
  }
}

spec fn partner(width: Int, record: Int, per_plane: Int, i: Int) -> Int {
  opaque

  require width >= 1, per_plane >= 1

  mirror(width, record, i / per_plane) * per_plane + i % per_plane
}

proof fn segment_of_a_plane(width: Int, record: Int, per_plane: Int, bytes: [u8], i: Int) {
  require width >= 1, record >= 1, record % width == 0, per_plane >= 1, 0 <= i < record * per_plane
  require bytes.size == record * per_plane * segment_size
  claim 0 <= partner(width, record, per_plane, i) < record * per_plane
  claim partner(width, record, per_plane, partner(width, record, per_plane, i)) == i
  claim segment_of(split(record, swapped(width, bytes)), i)
    == segment_of(split(record, bytes), partner(width, record, per_plane, i))

  (plane, part, count) = (i / per_plane, i % per_plane, per_plane * segment_size)
  other = mirror(width, record, plane)
  byte_of_swap(width, repeated_byte(0, record), plane)
  definitions.place_of_cell(record, per_plane, other, part)
  j = other * per_plane + part
  (a, b) = (split(record, bytes), split(record, swapped(width, bytes)))
  prove every at in 0..segment_size { segment_of(b, i)[at] == segment_of(a, j)[at] } by {
    element = part * segment_size + at
    byte_of_split(record, count, bytes, element, other)
    byte_of_split(record, count, swapped(width, bytes), element, plane)
    byte_of_swap(width, bytes, element * record + plane)
    mirror_of_a_run(width, bytes.size, element * record, record, plane)
  }
}

proof fn byte_of_split(width: Int, count: Int, bytes: [u8], element: Int, plane: Int) {
  require bytes.size == count * width, 0 <= element < count, 0 <= plane < width
  claim 0 <= plane * count + element < bytes.size and 0 <= element * width + plane < bytes.size
  claim split(width, bytes)[plane * count + element] == bytes[element * width + plane]
}

proof fn splits_multiply(a: Int, b: Int, bytes: [u8]) {
  require a >= 1, b >= 1, bytes.size % (a * b) == 0
  claim split(b, split(a, bytes)) == split(a * b, bytes)

  count = bytes.size / (a * b)
  prove every at in 0..bytes.size { split(b, split(a, bytes))[at] == split(a * b, bytes)[at] } by {
    byte_of_two_splits(a, b, count, bytes, at % count, at / count % a, at / count / a)
  }
}

proof fn byte_of_two_splits(a: Int, b: Int, count: Int, bytes: [u8], i: Int, p: Int, q: Int) {
  require bytes.size == a * b * count, 0 <= i < count, 0 <= p < a, 0 <= q < b
  claim 0 <= (q * a + p) * count + i < bytes.size
  claim split(b, split(a, bytes))[(q * a + p) * count + i]
    == split(a * b, bytes)[(q * a + p) * count + i]

  byte_of_split(a * b, count, bytes, i, q * a + p)
  byte_of_split(b, a * count, split(a, bytes), p * count + i, q)
  byte_of_split(a, count * b, bytes, i * b + q, p)
}

proof fn swaps_commute(a: Int, b: Int, bytes: [u8]) {
  require a >= 1, b >= 1, a % b == 0
  claim swapped(b, swapped(a, bytes)) == swapped(a, swapped(b, bytes))

  size = bytes.size
  prove every at in 0..size {
    swapped(b, swapped(a, bytes))[at] == swapped(a, swapped(b, bytes))[at]
  } by {
    byte_of_swap(b, swapped(a, bytes), at)
    byte_of_swap(a, bytes, mirror(b, size, at))
    byte_of_swap(a, swapped(b, bytes), at)
    byte_of_swap(b, bytes, mirror(a, size, at))
    mirrors_commute(a, b, size, at)
  }
}

proof fn mirrors_commute(a: Int, b: Int, size: Int, at: Int) {
  require a >= 1, b >= 1, a % b == 0, 0 <= at < size
  claim mirror(a, size, mirror(b, size, at)) == mirror(b, size, mirror(a, size, at))

  (start, place) = (at / a * a, at % a)
  run = min(a, size - start)
  mirror_of_a_run(a, size, start, run, place)
  mirror_of_a_run(b, size, start, run, place)
  mirror_of_a_run(a, size, start, run, mirror(b, run, place))
  mirror_of_a_run(b, size, start, run, mirror(a, run, place))
  prove every k in 0..run {
    mirror(a, run, k) == if run == a { a - 1 - k } else { k }
  }

  if run == a {
    definitions.place_of_cell(a / b, b, a / b - 1 - place / b, b - 1 - place % b)
  }
}

proof fn swap_commutes_with_delta(width: Int, stride: Int, bytes: [u8]) {
  require width >= 1, stride >= 1, stride % width == 0, bytes.size % width == 0
  claim differences(1, stride, swapped(width, bytes))
    == swapped(width, differences(1, stride, bytes))

  (size, turned, steps) = (bytes.size, swapped(width, bytes), differences(1, stride, bytes))
  prove every at in 0..size {
    differences(1, stride, turned)[at] == swapped(width, steps)[at]
  } by {
    byte_of_swap(width, steps, at)
    byte_of_delta(stride, turned, at)
    byte_of_delta(stride, bytes, mirror(width, size, at))
    if at >= stride {
      shifted_by_elements(width, stride, at - stride)
      byte_of_swap(width, bytes, at - stride)
    } else {
      byte_of_swap(width, repeated_byte(0, min(stride, size)), at)
    }
  }
}

proof fn byte_of_delta(stride: Int, bytes: [u8], at: Int) {
  require stride >= 1, 0 <= at < bytes.size
  claim differences(1, stride, bytes)[at]
    == if at < stride { bytes[at] } else { bytes[at] -% bytes[at - stride] }
}

proof fn deltas_commute(width: Int, a: Int, b: Int, bytes: [u8]) {
  require definitions.is_lag(width, a), definitions.is_lag(width, b)
  claim differences(width, b, differences(width, a, bytes))
    == differences(width, a, differences(width, b, bytes))

  (after_a, after_b) = (differences(width, a, bytes), differences(width, b, bytes))
  (left, right) = (differences(width, b, after_a), differences(width, a, after_b))
  end = definitions.end_of(width, bytes)
  prove every at in 0..end {
    if at % width == 0 { number_at(left, width, at) == number_at(right, width, at) }
  } by {
    number_of_delta(width, b, after_a, at)
    number_of_delta(width, a, after_b, at)
    number_of_delta(width, a, bytes, at)
    number_of_delta(width, b, bytes, at)
    number_of_delta(width, a, bytes, at - b)
    number_of_delta(width, b, bytes, at - a)
  }

  definitions.same_numbers(width, left, right, 0, end)
}

proof fn number_of_delta(width: Int, lag: Int, bytes: [u8], at: Int) {
  require definitions.is_lag(width, lag), at < definitions.end_of(width, bytes), at % width == 0
  claim number_at(bytes, width, at) == definitions.plus(
    width,
    number_at(differences(width, lag, bytes), width, at),
    number_at(bytes, width, at - lag),
  )

  definitions.differences_are_steps(width, lag, bytes)
}

// What's true of any chain that starts with these filters.
spec fn obeys_the_rules(filters: [Filter], unit: Int, block: [u8]) -> Bool {
  after = applied(filters, block)
  if filters is [:swap(width)] { return segment_size % width != 0 or are_alike(block, after) }
  if filters.size < 2 { return true }
  (first, second, rest) = (filters[0], filters[1], filters[2..])
  match (first, second) {
    (:swap(width), :split(record)) => if rest.is_empty()
        and record % width == 0
        and unit % (record * segment_size) == 0 {
      are_alike(applied([second] + rest, block), after)
    } else {
      true
    }
    (:swap(a), :swap(b)) => if a == b {
      applied(rest, block) == after
    } else {
      a % b != 0 or applied([second, first] + rest, block) == after
    }
    (:split(a), :split(b)) =>
      a * b > 255 or unit % (a * b) != 0 or applied([Filter.split(a * b)] + rest, block) == after
    (:delta(a, _), :delta(b, _)) => a != b or applied([second, first] + rest, block) == after
    (:swap(width), :delta(1, stride)) =>
      stride % width != 0 or unit % width != 0 or applied([second, first] + rest, block) == after
    else => true
  }
}

proof fn rules_hold(filters: [Filter], unit: Int, block: [u8]) {
  require unit >= 0, is_multiple(block.size, unit)
  claim obeys_the_rules(filters, unit, block)

  if filters is [:swap(width)] and segment_size % width == 0 { swap_within_segments(width, block) }
  if filters.size >= 2 {
    (first, second, rest) = (filters[0], filters[1], filters[2..])
    two_filters(first, second, rest, block)
    two_filters(second, first, rest, block)
    prove filters == [first, second] + rest
    if first is :swap(width)
        and second is :split(record)
        and record % width == 0
        and unit % (record * segment_size) == 0 {
      multiple_of_a_multiple(block.size, unit, record * segment_size)
      swap_before_split(width, record, block)
    }

    if first is :swap(a) and second is :swap(b) and a % b == 0 {
      definitions.swap_undoes_itself(a, block)
      swaps_commute(a, b, block)
    }

    if first is :split(a) and second is :split(b) and a * b <= 255 and unit % (a * b) == 0 {
      multiple_of_a_multiple(block.size, unit, a * b)
      splits_multiply(a, b, block)
      chains_join([Filter.split(a * b)], rest, block)
    }

    if first is :delta(width, a) and second is :delta(other, b) and width == other {
      deltas_commute(width, width * a, width * b, block)
    }

    if first is :swap(width)
        and second is :delta(1, stride)
        and stride % width == 0
        and unit % width == 0 {
      multiple_of_a_multiple(block.size, unit, width)
      swap_commutes_with_delta(width, stride, block)
    }
  }
}

proof fn two_filters(first: Filter, second: Filter, rest: [Filter], block: [u8]) {
  claim applied([first, second] + rest, block)
    == applied(rest, filtered(second, filtered(first, block)))
}
