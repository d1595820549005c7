// Much of reading goes by how most lines are written.

// Returns the item that comes most often, or all those that tie for it.
pub fn commonest<T: Key + Copy>(items: [T]) -> List<T> {
  var counts = Map<T, Int>()
  for item in items { counts.get_or_insert(item, 0) += 1 }
  most = counts.values().max()
  counts.keys().filter(item => counts.get(item) == most)
}
