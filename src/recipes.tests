// In place of a search, this gives a chain that shows which bytes it was asked about.
fn telltale(start: Size, end: Size) -> Chain {
  Chain { filters: [:delta(1, 1000 + start), :delta(1, 1000 + end)] }
}

// The recipe that's really used on a file of this size.
fn used(text: Str, size: Size) -> Text? {
  "{Recipe.of((try Recipe.read(text)).header(size, telltale))}"
}

test used {
  "bits", 0                              => "bits"
  "none/4=delta:8:1,split:8", 5          => "none/4=delta:8:1,split:8"
  "none/4=delta:8:1,split:8", 4          => "none"
  "bits/1=none", 0                       => "bits"
  "bits/9=bits/10=bits/100=swap:2", 100  => "bits/9=bits/10=bits"
  "none/007=bits/10=none/011=bits", 1000 => "none/7=bits/10=none/11=bits"
}

test "auto is searched for in its own part, unless that's dropped" {
  expect used("auto", 0) == "delta:1:1000,delta:1:1000"
  expect used("auto/3=bits/20=auto/99999=auto", 50)
    == "delta:1:1000,delta:1:1003/3=bits/20=delta:1:1020,delta:1:1050"
}

test "a start may have any number of digits" {
  (zeros, nines) = ("0".repeat(40), "9".repeat(each(17, 19, 40)))
  expect used("none/{zeros}5=bits/{nines}=none/1{zeros}=bits", 1 << 56) == "none/5=bits"
  expect Recipe.read("none/{nines}=bits/{each(nines, "0{nines}", "5")}=none") is none
  expect Recipe.read("none/{nines}=split:1") is none
}

test "what isn't a recipe with parts" {
  text = each(
    "",
    "/",
    "none/",
    "/4=bits",
    "0=none",
    "0=none/4=bits",
    "none/0=bits",
    "none/00=bits",
    "none/=bits",
    "none/4",
    "none/4=",
    "none/bits",
    "none//4=bits",
    "none/4=bits/",
    "none/4=5=bits",
    "none/+4=bits",
    "none/-4=bits",
    "none/ 4=bits",
    "none/0x10=bits",
    "none/1_000=bits",
    "none/4k=bits",
    "none/4=split:1",
    "none/4=auto,bits",
    "bits,auto",
    "none/20=bits/20=swap:2",
    "none/20=bits/020=swap:2",
    "none/20=bits/9=swap:2",
  )
  expect Recipe.read(text) is none
}

fn with_parts(count: Size) -> Text {
  "none" + List.filled_by(count - 1, i => "/{i + 1}=bits").join("")
}

test "a recipe has up to 1,000 parts, even if some would be dropped" {
  expect used(with_parts(1000), 1000) == with_parts(1000)
  expect used(with_parts(1001), 5) is none
}

test "a printed recipe gives the same header" (first: Chain, others: List<(u32, Chain)>) {
  var parts: List<Part> = [Part { end: 1, chain: first }]
  for (size, chain) in others.first_items(max_parts - 1) {
    parts.push(Part { end: parts[parts.size - 1].end + 1 + size, chain })
  }

  header = Header { parts }
  recipe = Recipe.read("{Recipe.of(header)}") else panic("it reads back")
  expect recipe.header(header.size(), telltale) == header
}
