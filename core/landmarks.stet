// Finds what occurs just once on each side of a block. However far apart the two are, one most
// likely became the other.

// Returns both positions of each item that's in each list exactly once, in the old list's order.
pub fn only_copies<T: Key + Copy>(before: [T], after: [T]) -> List<(Size, Size)> {
  (old_places, new_places) = (only_places(before), only_places(after))
  var copies = List<(Size, Size)>()
  for i, item in before {
    if old_places.get(item) is some(some(_)) and new_places.get(item) is some(some(j)) {
      copies.push((i, j))
    }
  }

  copies
}

// Maps each item to its position, or to none if it has several.
fn only_places<T: Key + Copy>(items: [T]) -> Map<T, Size?> {
  var places = Map<T, Size?>()
  for at, item in items {
    place: Size? = if places.has(item) { none } else { at }
    places.put(item, place)
  }

  places
}
