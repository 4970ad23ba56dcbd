// Gives a list that's being reused its new size. The items that it had stay, so only any new ones
// cost anything. The caller is expected to overwrite them all.
pub fn resize<T: Plain>(edit items: List<T>, size: Size, filler: T) {
  items.grow_to(size, filler)
  items.truncate(size)
}
