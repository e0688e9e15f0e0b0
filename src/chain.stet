// The places where a road is cut, each linked to its neighbors, so that any is quick to remove.

// Each list has an item for every place, from the start of the road to its end.
pub type Chain {
  pub readonly is_cut: List<Bool>,
  pub readonly before: List<Int>,
  pub readonly after: List<Int>,
}

pub fn Chain.of(places: [Int], size: Size) -> Chain {
  var is_cut = List.filled(size + 1, false)
  var before = List.filled(size + 1, 0), after = List.filled(size + 1, size)
  is_cut[0] = true
  for at in 1..places.size {
    is_cut[places[at]] = true
    before[places[at]] = places[at - 1]
    after[places[at - 1]] = places[at]
  }

  Chain { is_cut, before, after }
}

pub fn Chain.remove(edit self, place: Int) {
  (from, to) = (@before[place], @after[place])
  @is_cut[place] = false
  @after[from] = to
  @before[to] = from
}

// Returns the cuts that are left, in order.
pub fn Chain.places(self) -> List<Int> {
  var found = List<Int>()
  for place, is_cut in @is_cut {
    if is_cut { found.push(place) }
  }

  found
}
