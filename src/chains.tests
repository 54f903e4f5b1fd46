test "a chain reads back from what it prints" (chain: Chain) {
  expect Chain.read("{chain}") == chain
}

test "how chains are written" {
  expect "{Chain {}}" == "none"
  expect "{Chain { filters: [:swap(2), :delta(2, 640), :split(12), :bits] }}"
    == "swap:2,delta:2:640,split:12,bits"
}

test "what isn't a chain" {
  text = each(
    "",
    "bits,",
    "bits:1",
    "none,bits",
    "split",
    "split:1",
    "split:256",
    "swap:-2",
    "delta:2",
    "delta:3:1",
    "delta:2:0",
    "delta:2:65536",
    "bits,bits,bits,bits,bits,bits,bits",
  )
  expect Chain.read(text) is none
}
