// A recipe has a chain for each part of a file. It's given to `--recipe`, and printed, as
// `CHAIN/START=CHAIN/START=CHAIN`.
import ./chains { Chain }
import ./packed { Header, Part, max_parts }

// How a part gets its chain: by a search, or as the user gave it.
pub type Choice = auto | given(Chain)

// A part that's asked for. It runs to the next one's start, or to the end of the file.
pub data Wanted { start: Size, choice: Choice }

pub data Recipe { parts: List<Wanted> }
  where 1 <= parts.size <= max_parts
    and parts[0].start == 0
    and every i in 1..parts.size { parts[i - 1].start < parts[i].start }

// What `pack` does if it's given no recipe.
pub const one_search = Recipe { parts: [Wanted { start: 0, choice: :auto }] }

// The recipe that gives this header again.
pub fn Recipe.of(header: Header) -> Recipe {
  claim result.parts.size == header.parts.size and every i, part in header.parts {
    result.parts[i].choice == :given(part.chain)
      and (i == header.parts.size - 1 or result.parts[i + 1].start == part.end)
  }

  Recipe {
    parts: List.filled_by(header.parts.size, i => Wanted {
      start: if i == 0 { 0 } else { header.parts[i - 1].end },
      choice: :given(header.parts[i].chain),
    }),
  }
}

// Fits the parts to a file of this size. Any but the first is dropped if it has no bytes there.
// `search` gives the chain for the bytes from a start to an end, if it's `auto`.
pub fn Recipe.header<E>(self, size: Size, search: fn(Size, Size) -> Chain fails E) -> Header {
  claim if succeeds {
    result.size() == size
      and result.has_trailer
      and @is_followed_by(result.parts)
      and (result.parts.size == @parts.size or @parts[result.parts.size].start >= size)
  }

  var parts = List<Part>()
  for i, wanted in @parts {
    invariant parts.size == i and @is_followed_by(parts)
    invariant i == 0 or (i < @parts.size and parts[i - 1].end == @parts[i].start < size)

    end = min(@parts.get(i + 1)?.start else size, size)
    chain = match wanted.choice {
      :auto => search(wanted.start, end)
      :given(given) => given
    }

    parts.push(Part { end, chain })
    if end == size { break }
  }

  Header { parts }
}

// These are its first few parts. Each starts where it was asked to, and has any chain that was
// given.
spec fn Recipe.is_followed_by(self, parts: [Part]) -> Bool {
  parts.size <= @parts.size and every i, part in parts {
    (i == 0 or parts[i - 1].end == @parts[i].start)
      and (@parts[i].choice is :auto or @parts[i].choice == :given(part.chain))
  }
}

// This is here for its claim: the recipe that's printed gives the same header again.
pub fn gives_the_same(header: Header) -> Bool {
  require header.has_trailer
  claim result

  recipe = Recipe.read(Recipe.of(header).text()) else return false
  recipe.header(header.size(), (_, _) => Chain {}) == header
}

spec fn spells(text: Str, recipe: Recipe) -> Bool {
  words = text.parts('/')
  words.size == recipe.parts.size
    and every i in 0..words.size { spells_part(words[i], recipe.parts[i]) }
}

spec fn spells_part(word: Str, part: Wanted) -> Bool {
  if part.start == 0 { return spells_choice(word, part.choice) }
  word.cut('=') is (digits, some(rest))
    and digits.bytes.all(byte => byte.is_digit())
    and digits.parse_digits(10) == part.start
    and spells_choice(rest, part.choice)
}

spec fn spells_choice(text: Str, choice: Choice) -> Bool {
  match choice {
    :auto => text == "auto"
    :given(chain) => text != "auto" and chains.spells(text, chain)
  }
}

pub Recipe is Shown {
  fn text(self) -> Text {
    claim spells(result, self)

    words = List.filled_by(@parts.size, i => part_text(@parts[i]))
    words.join("/")
  }
}

fn part_text(part: Wanted) -> Text {
  claim not result.has('/') and spells_part(result, part)

  choice = choice_text(part.choice)
  if part.start == 0 { choice } else { "{part.start}={choice}" }
}

fn choice_text(choice: Choice) -> Text {
  claim spells_choice(result, choice) and not result.has('/')

  match choice {
    :auto => "auto"
    :given(chain) => chain.text()
  }
}

fn read_choice(text: Str) -> Choice? {
  claim every choice: Choice {
    if spells_choice(text, choice) { result == choice }
  }

  if text == "auto" { :auto } else { :given(try Chain.read(text)) }
}

pub Recipe is FromText {
  misfit = "must be none, or up to 6 of split:W, delta:W:STRIDE, swap:W and bits, or auto, "
    + "or up to 1000 such parts, as in CHAIN/START=CHAIN, with rising starts"

  fn read(text: Str) -> Recipe? {
    claim every recipe: Recipe {
      if spells(text, recipe) { result == recipe }
    }

    words = text.split('/').list()
    if words.size > max_parts { return none }
    var parts: List<Wanted> = [Wanted { start: 0, choice: try read_choice(words[0]) }]
    var previous: Str = "0"
    for i, word in words[1..] {
      invariant every recipe: Recipe {
        if spells(text, recipe) {
          parts == recipe.parts[..i + 1] and previous.parse_digits(10) == recipe.parts[i].start
        }
      }

      (digits, rest) = word.cut('=')
      if not digits.bytes.all(byte => byte.is_digit()) or not is_below(previous, digits) {
        return none
      }

      // A start that's too large for a size is past the end of every file.
      choice = try read_choice(try rest)
      if digits.parse_digits(10) is some(number) and Size.of(number) is some(start) {
        parts.push(Wanted { start, choice })
      }

      previous = digits
    }

    Recipe { parts }
  }
}

// Compares two numbers, even if they're too large for an Int.
fn is_below(first: Str, second: Str) -> Bool {
  if (first.parse_digits(10), second.parse_digits(10)) is (some(x), some(y)) { return x < y }
  (a, b) = (first.trim_start_chars("0"), second.trim_start_chars("0"))
  (a.size, a) < (b.size, b)
}
