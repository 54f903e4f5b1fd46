// The two buffers that a chain runs in. Each filter reads the front one and writes the back one,
// and then they change places.
import ./recipes { Recipe }

// The first `size` bytes of `front` are the contents.
pub type Buffers { front: List<u8> = [], back: List<u8> = [], size: Size = 0 }
  where front.size == back.size and size <= front.size

pub fn Buffers.new() -> Buffers { Buffers {} }

// Makes room for new contents, which the caller then writes to `bytes`. It only allocates if the
// buffers have never been this large.
pub fn Buffers.resize(edit self, size: Size) {
  if size > @front.size {
    self = Buffers { front: List.filled(size, u8(0)), back: List.filled(size, u8(0)) }
  }

  @size = size
}

pub fn Buffers.bytes(self) -> edit [u8] { @front[..@size] }

pub fn Buffers.load(edit self, contents: [u8]) {
  @resize(contents.size)
  @bytes().copy_from(contents)
}

pub fn Buffers.apply(edit self, recipe: Recipe) {
  claim never allocates

  for filter in recipe.filters {
    filter.apply(@front[..@size], edit @back[..@size])
    swap(edit @front, edit @back)
  }
}

pub fn Buffers.undo(edit self, recipe: Recipe) {
  claim never allocates

  for filter in reverse recipe.filters {
    filter.undo(@front[..@size], edit @back[..@size])
    swap(edit @front, edit @back)
  }
}
