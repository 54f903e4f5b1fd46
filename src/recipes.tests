test "a recipe reads back from what it prints" (recipe: Recipe) {
  expect Recipe.read("{recipe}") == recipe
}

test "how recipes are written" {
  expect "{Recipe {}}" == "none"
  expect "{Recipe { filters: [:swap(2), :delta(2, 640), :split(12), :bits] }}"
    == "swap:2,delta:2:640,split:12,bits"
}

test "what isn't a recipe" {
  text = each(
    "",
    "bits,",
    "bits:1",
    "none,bits",
    "split",
    "split:1",
    "split:256",
    "swap:-2",
    "delta:2",
    "delta:3:1",
    "delta:2:0",
    "delta:2:65536",
    "bits,bits,bits,bits,bits,bits,bits",
  )
  expect Recipe.read(text) is none
}
