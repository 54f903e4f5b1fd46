// The two buffers that a chain runs in. Each pass reads the front one and writes the back one,
// and then they change places.
import ./chains { Chain, Filter }
import ./definitions { applied, undone }

// The first `size` bytes of `front` are the contents.
pub type Buffers { front: List<u8> = [], back: List<u8> = [], size: Size = 0 }
  where front.size == back.size and size <= front.size

pub fn Buffers.new() -> Buffers { Buffers {} }

// Makes room for new contents, which the caller then writes to `bytes`. It only allocates if the
// buffers have never been this large.
pub fn Buffers.resize(edit self, size: Size) {
  claim @bytes().size == size
  claim if size <= old @front.size { @front == old @front and @back == old @back }

  if size > @front.size {
    self = Buffers { front: List.filled(size, u8(0)), back: List.filled(size, u8(0)) }
  }

  @size = size
}

pub fn Buffers.bytes(self) -> edit [u8] { @front[..@size] }

// Replaces the contents with what the filters make of these bytes.
pub fn Buffers.load(edit self, contents: [u8], filters: [Filter] = []) {
  claim @bytes() == applied(filters, contents)

  @resize(contents.size)
  if filters.is_empty() { return @bytes().copy_from(contents) }
  done = chains.apply_some(filters, contents, edit @bytes())
  @run(filters[done..])
}

// Moves the contents to the start of `aside` without copying them, and leaves junk in their place.
pub fn Buffers.set_aside(edit self, edit aside: List<u8>) {
  claim aside.starts_with((old self).bytes())

  if aside.size != @front.size { aside = List.filled(@front.size, u8(0)) }
  swap(edit @front, edit aside)
}

pub fn Buffers.apply(edit self, chain: Chain) {
  claim never allocates
  claim never panics
  claim @bytes() == applied(chain.filters, (old self).bytes())

  @run(chain.filters)
}

fn Buffers.run(edit self, filters: [Filter]) {
  claim @bytes() == applied(filters, (old self).bytes())

  var done: Size = 0
  while done < filters.size {
    invariant done <= filters.size
      and applied(filters[done..], @bytes()) == applied(filters, (old self).bytes())

    done += chains.apply_some(filters[done..], @front[..@size], edit @back[..@size])
    swap(edit @front, edit @back)
  }
}

pub fn Buffers.undo(edit self, chain: Chain) {
  claim never allocates
  claim @bytes() == undone(chain.filters, (old self).bytes())

  for filter in reverse chain.filters {
    filter.undo(@front[..@size], edit @back[..@size])
    swap(edit @front, edit @back)
  }
}

// This is here for its claim: the real code undoes every chain exactly, whatever the size of the
// bytes, and whatever was left in either pair of buffers.
pub fn is_undone(
  chain: Chain,
  bytes: [u8],
  edit packing: Buffers,
  edit unpacking: Buffers,
) -> Bool {
  claim result by { definitions.every_chain_undoes(chain.filters, bytes) }

  packing.load(bytes)
  packing.apply(chain)
  unpacking.load(packing.bytes())
  unpacking.undo(chain)
  unpacking.bytes() == bytes
}
