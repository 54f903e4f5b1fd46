// A recipe with parts, as it's given to `--recipe` and printed: `CHAIN/START=CHAIN/START=CHAIN`.
import ./packed { Header, Part, max_parts }
import ./recipes { Recipe }

pub type Chain = auto | given(Recipe)

// A part that's asked for. It runs to the next one's start, or to the end of the file.
pub data Wanted { start: Size, chain: Chain }

pub data Request { parts: List<Wanted> }
  where 1 <= parts.size <= max_parts
    and parts[0].start == 0
    and every i in 1..parts.size { parts[i - 1].start < parts[i].start }

// What `pack` does if it's given no recipe.
pub const one_search = Request { parts: [Wanted { start: 0, chain: :auto }] }

// The request that gives this header again.
pub fn Request.of(header: Header) -> Request {
  Request {
    parts: List.filled_by(header.parts.size, i => Wanted {
      start: if i == 0 { 0 } else { header.parts[i - 1].end },
      chain: :given(header.parts[i].recipe),
    }),
  }
}

// Fits the parts to a file of this size. Any but the first is dropped if it has no bytes there.
// `search` gives the chain for the bytes from a start to an end, if it's `auto`.
pub fn Request.header<E>(self, size: Size, search: fn(Size, Size) -> Recipe fails E) -> Header {
  var parts = List<Part>()
  for i, wanted in @parts {
    end = min(@parts.get(i + 1)?.start else size, size)
    recipe = match wanted.chain {
      :auto => search(wanted.start, end)
      :given(given) => given
    }

    parts.push(Part { end, recipe })
    if end == size { break }
  }

  Header { parts }
}

pub Request is Shown {
  fn text(self) -> Text {
    words = List.filled_by(@parts.size, i => part_text(@parts[i]))
    words.join("/")
  }
}

fn part_text(part: Wanted) -> Text {
  chain = chain_text(part.chain)
  if part.start == 0 { chain } else { "{part.start}={chain}" }
}

fn chain_text(chain: Chain) -> Text {
  match chain {
    :auto => "auto"
    :given(recipe) => recipe.text()
  }
}

fn read_chain(text: Str) -> Chain? {
  if text == "auto" { :auto } else { :given(try Recipe.read(text)) }
}

pub Request is FromText {
  misfit = "must be none, or up to 6 of split:W, delta:W:STRIDE, swap:W and bits, or auto, "
    + "or up to 1000 such parts, as in CHAIN/START=CHAIN, with rising starts"

  fn read(text: Str) -> Request? {
    words = text.split('/').list()
    if words.size > max_parts { return none }
    var parts: List<Wanted> = [Wanted { start: 0, chain: try read_chain(words[0]) }]
    var previous: Str = "0"
    for word in words[1..] {
      (digits, rest) = word.cut('=')
      if not digits.bytes.all(byte => byte.is_digit()) or not is_below(previous, digits) {
        return none
      }

      // A start that's too large for a size is past the end of every file.
      chain = try read_chain(try rest)
      if digits.parse_digits(10) is some(number) and Size.of(number) is some(start) {
        parts.push(Wanted { start, chain })
      }

      previous = digits
    }

    Request { parts }
  }
}

// Compares two numbers of any length.
fn is_below(first: Str, second: Str) -> Bool {
  (a, b) = (first.trim_start_chars("0"), second.trim_start_chars("0"))
  (a.size, a) < (b.size, b)
}
