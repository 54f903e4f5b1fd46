// A recipe with parts, as it's given to `--recipe` and printed: `CHAIN/START=CHAIN/START=CHAIN`.
import ./packed { Header, Part, max_parts }
import ./recipes { Recipe }

// A part that's asked for. It runs to the next one's start, or to the end of the file.
pub data Wanted { start: Size, recipe: Recipe }

pub data Request { parts: List<Wanted> }
  where 1 <= parts.size <= max_parts
    and parts[0].start == 0
    and every i in 1..parts.size { parts[i - 1].start < parts[i].start }

// The request that gives this header again.
pub fn Request.of(header: Header) -> Request {
  Request {
    parts: List.filled_by(header.parts.size, i => Wanted {
      start: if i == 0 { 0 } else { header.parts[i - 1].end },
      recipe: header.parts[i].recipe,
    }),
  }
}

// Fits the parts to a file of this size. Any but the first is dropped if it has no bytes there.
pub fn Request.header(self, size: Size) -> Header {
  var parts = List<Part>()
  for i, wanted in @parts {
    end = min(@parts.get(i + 1)?.start else size, size)
    parts.push(Part { end, recipe: wanted.recipe })
    if end == size { break }
  }

  Header { parts }
}

pub Request is Shown {
  fn text(self) -> Text {
    words = List.filled_by(@parts.size, i => part_text(@parts[i]))
    words.join("/")
  }
}

fn part_text(part: Wanted) -> Text {
  if part.start == 0 { "{part.recipe}" } else { "{part.start}={part.recipe}" }
}

pub Request is FromText {
  misfit = "must be none, or up to 6 of split:W, delta:W:STRIDE, swap:W and bits, "
    + "or up to 1000 such parts, as in CHAIN/START=CHAIN, with rising starts"

  fn read(text: Str) -> Request? {
    words = text.split('/').list()
    if words.size > max_parts { return none }
    var parts: List<Wanted> = [Wanted { start: 0, recipe: try Recipe.read(words[0]) }]
    var previous: Str = "0"
    for word in words[1..] {
      (digits, chain) = word.cut('=')
      if not digits.bytes.all(byte => byte.is_digit()) or not is_below(previous, digits) {
        return none
      }

      // A start that's too large for a size is past the end of every file.
      recipe = try Recipe.read(try chain)
      if digits.parse_digits(10) is some(number) and Size.of(number) is some(start) {
        parts.push(Wanted { start, recipe })
      }

      previous = digits
    }

    Request { parts }
  }
}

// Compares two numbers of any length.
fn is_below(first: Str, second: Str) -> Bool {
  (a, b) = (first.trim_start_chars("0"), second.trim_start_chars("0"))
  (a.size, a) < (b.size, b)
}
