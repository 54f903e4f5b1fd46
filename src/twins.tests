import sim
import ./chains { Chain }
import ./plain
import ./plain_coder

fn simplified(text: Str, unit: Size) -> Text {
  chain = Chain.read(text) else panic("it's a chain")
  "{Chain { filters: simplest(chain.filters, unit) }}"
}

test simplified {
  "swap:4,swap:2,swap:4,bits", 1     => "swap:2,bits"
  "delta:2:9,delta:2:1,delta:1:1", 1 => "delta:2:1,delta:2:9,delta:1:1"
  "swap:2,delta:1:6,split:2", 8192   => "delta:1:6,split:2"
  "swap:2,delta:1:6,split:2", 4096   => "delta:1:6,swap:2,split:2"
  "swap:2,delta:1:6", 1              => "swap:2,delta:1:6"
  "split:2,split:3", 6               => "split:6"
  "split:2,split:3", 8               => "split:2,split:3"
  "split:8,split:8,split:8", 4096    => "split:64,split:8"
  "swap:3,swap:8", 1                 => "swap:3"
}

test unit_of {
  []                                => 0
  [List.filled(8192, 0)]            => 8192
  [List.filled(8192, 0), List.filled(8204, 0)] => 4
  [List.filled(8192, 0), [0, 0, 0]] => 1
}

// The coder's size depends only on these.
fn segment_counts(filters: [Filter], bytes: [u8]) -> List<List<u16>> {
  plain.apply(Chain { filters }, bytes)
    .chunks(segment_size)
    .map(segment => plain_coder.count(segment).list())
    .sorted()
}

const choices: List<Filter> = [
  :swap(2),
  :swap(3),
  :swap(4),
  :swap(6),
  :split(2),
  :split(3),
  :split(4),
  :bits,
  :delta(1, 2),
  :delta(1, 3),
  :delta(1, 12),
  :delta(2, 1),
  :delta(2, 5),
]

// With every kind of leftover, and with planes that do and don't fill whole segments.
const sizes = [8192, 8201, 8202, 8204, 12_288]

fn check(filters: [Filter], size: Size) {
  twin = simplest(filters, size)
  if twin == filters { return }
  bytes = plain.noise(size, 1)
  expect segment_counts(twin, bytes) == segment_counts(filters, bytes)
}

test "every pair of filters gives the same segments as its twin" {
  size = each(0..sizes.size)
  for first in choices {
    for second in choices { check([first, second], sizes[size]) }
  }
}

test "so does a longer chain" (length: u8) {
  check(List.filled_by(3 + length % 4, _ => sim.one_of(choices)), sim.one_of(sizes))
}
