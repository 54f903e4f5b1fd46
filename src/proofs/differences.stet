part of definitions

pub spec fn is_lag(width: Int, lag: Int) -> Bool {
  is_number_width(width) and lag > 0 and lag % width == 0
}

// Where the last whole number ends.
pub spec fn end_of(width: Int, bytes: [u8]) -> Int {
  require width > 0

  bytes.size - bytes.size % width
}

// Each number of the original is its step plus the number that's `lag` bytes before it.
pub spec fn are_steps(width: Int, lag: Int, original: [u8], steps: [u8]) -> Bool {
  require is_number_width(width)

  original.size == steps.size
    and (every at in end_of(width, steps)..steps.size { steps[at] == original[at] })
    and every at in 0..end_of(width, steps) {
      if at % width == 0 { is_step(width, lag, original, steps, at) }
    }
}

pub spec fn is_step(width: Int, lag: Int, original: [u8], steps: [u8], at: Int) -> Bool {
  opaque

  require is_number_width(width)

  number_at(original, width, at)
    == plus(width, number_at(steps, width, at), number_at(original, width, at - lag))
}

pub proof fn differences_are_steps(width: Int, lag: Int, bytes: [u8]) {
  require is_number_width(width)
  claim are_steps(width, lag, bytes, differences(width, lag, bytes))

  numbers_read_back(bytes, width, range_list(0, bytes.size / width).map(i => {
    minus(width, number_at(bytes, width, width * i), number_at(bytes, width, width * i - lag))
  }))
}

proof fn number_of_totals(width: Int, lag: Int, bytes: [u8], at: Int) {
  require is_lag(width, lag), at < end_of(width, bytes), at < 0 or at % width == 0
  claim number_at(totals(width, lag, bytes), width, at) == total_at(width, lag, bytes, at)

  numbers_read_back(
    bytes,
    width,
    range_list(0, bytes.size / width).map(i => total_at(width, lag, bytes, width * i)),
  )
}

pub proof fn totals_have_steps(width: Int, lag: Int, bytes: [u8]) {
  require is_lag(width, lag)
  claim are_steps(width, lag, totals(width, lag, bytes), bytes)

  prove every at in 0..end_of(width, bytes) {
    if at % width == 0 { is_step(width, lag, totals(width, lag, bytes), bytes, at) }
  } by {
    number_of_totals(width, lag, bytes, at)
  }
}

proof fn steps_decide_a_number(width: Int, lag: Int, a: [u8], b: [u8], steps: [u8], at: Int) {
  require is_lag(width, lag), are_steps(width, lag, a, steps), are_steps(width, lag, b, steps)
  require at < end_of(width, steps), at % width == 0
  decreases max(at + 1, 0)
  claim number_at(a, width, at) == number_at(b, width, at)

  if at >= 0 { steps_decide_a_number(width, lag, a, b, steps, at - lag) }
}

pub proof fn totals_undo_differences(width: Int, lag: Int, bytes: [u8]) {
  require is_lag(width, lag)
  claim totals(width, lag, differences(width, lag, bytes)) == bytes

  steps = differences(width, lag, bytes)
  back = totals(width, lag, steps)
  differences_are_steps(width, lag, bytes)
  totals_have_steps(width, lag, steps)
  prove every at in 0..end_of(width, bytes) {
    if at % width == 0 { number_at(back, width, at) == number_at(bytes, width, at) }
  } by {
    steps_decide_a_number(width, lag, back, bytes, steps, at)
  }

  same_numbers(width, back, bytes, 0, end_of(width, bytes))
}

// Numbers with nothing before them are their own steps.
pub proof fn first_steps(width: Int, lag: Int, original: [u8], steps: [u8]) {
  require is_lag(width, lag), are_steps(width, lag, original, steps)
  claim every at in 0..min(lag, steps.size) { steps[at] == original[at] }

  size = min(lag, end_of(width, steps))

  same_numbers(width, steps, original, 0, size)
}
