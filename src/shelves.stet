// Working memory that a core borrows for each block, so that memory doesn't grow with the file.

// What was put back last is lent first, so the rest is only touched when it's really needed.
pub port type Shelf<T: Owned> { items: List<T> = [] }

pub fn Shelf.new<T: Owned>() -> Shelf<T> { Shelf<T> {} }

pub fn Shelf.borrow<T: Owned>(edit self) -> T? { @items.pop() }

pub fn Shelf.put_back<T: Owned>(edit self, take item: T) { @items.push(item) }
