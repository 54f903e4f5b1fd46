// The two buffers that a chain runs in. Each pass reads the front one and writes the back one,
// and then they change places.
import ./recipes { Filter, Recipe }

// The first `size` bytes of `front` are the contents.
pub type Buffers { front: List<u8> = [], back: List<u8> = [], size: Size = 0 }
  where front.size == back.size and size <= front.size

pub fn Buffers.new() -> Buffers { Buffers {} }

// Makes room for new contents, which the caller then writes to `bytes`. It only allocates if the
// buffers have never been this large.
pub fn Buffers.resize(edit self, size: Size) {
  if size > @front.size {
    self = Buffers { front: List.filled(size, u8(0)), back: List.filled(size, u8(0)) }
  }

  @size = size
}

pub fn Buffers.bytes(self) -> edit [u8] { @front[..@size] }

// Replaces the contents with what the filters make of these bytes.
pub fn Buffers.load(edit self, contents: [u8], filters: [Filter] = []) {
  @resize(contents.size)
  if filters.is_empty() { return @bytes().copy_from(contents) }
  done = recipes.apply_some(filters, contents, edit @bytes())
  @run(filters[done..])
}

// Moves the contents to the start of `aside` without copying them, and leaves junk in their place.
pub fn Buffers.set_aside(edit self, edit aside: List<u8>) {
  if aside.size != @front.size { aside = List.filled(@front.size, u8(0)) }
  swap(edit @front, edit aside)
}

pub fn Buffers.apply(edit self, recipe: Recipe) {
  claim never allocates

  @run(recipe.filters)
}

fn Buffers.run(edit self, filters: [Filter]) {
  var done: Size = 0
  while done < filters.size {
    done += recipes.apply_some(filters[done..], @front[..@size], edit @back[..@size])
    swap(edit @front, edit @back)
  }
}

pub fn Buffers.undo(edit self, recipe: Recipe) {
  claim never allocates

  for filter in reverse recipe.filters {
    filter.undo(@front[..@size], edit @back[..@size])
    swap(edit @front, edit @back)
  }
}
