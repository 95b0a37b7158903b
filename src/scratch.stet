// Lists that are reused from block to block.

// Makes the list at least `size` long, and may lose what it holds. Unlike `grow_to`, it copies
// nothing and doesn't double the list's capacity, all of which takes memory on huge pages.
pub inline fn make_room<T: Plain>(edit list: List<T>, size: Size, filler: T) {
  if list.size >= size { return }
  list = []
  list = List.filled(size + size / 16, filler)
}
