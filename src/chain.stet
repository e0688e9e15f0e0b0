// The places where a road is cut, each linked to its neighbors, so that any is quick to remove.
import ./cuts { is_division }
import ./units { max_readings }

// Each list has an item for every place, from the start of the road to its end.
pub type Chain {
  pub readonly is_cut: List<Bool>,
  pub readonly before: List<Int>,
  pub readonly after: List<Int>,
}
  claim @is_cut.size >= 2 and @before.size == @is_cut.size and @after.size == @is_cut.size
  claim @is_cut[0] and @is_cut[@is_cut.size - 1]

  // Each cut's links lead to the nearest cut on either side.
  claim every place in 0..@is_cut.size - 1 {
    if @is_cut[place] {
      place < @after[place] < @is_cut.size
        and @is_cut[@after[place]]
        and @before[@after[place]] == place
    }
  }

  claim every place in 1..@is_cut.size {
    if @is_cut[place] {
      0 <= @before[place] < place and @is_cut[@before[place]] and @after[@before[place]] == place
    }
  }

  claim every later in 0..@is_cut.size {
    every place in 0..later {
      if @is_cut[place] and @is_cut[later] { @after[place] <= later }
    }
  }

pub fn Chain.of(places: [Int], size: Size) -> Chain {
  require 1 <= size <= max_readings
  proved require is_division(places, size, 1)
  claim result.is_cut.size == size + 1
  claim every place in 0..=size { result.is_cut[place] == places.has(place) }
  claim never panics

  proof cuts.all_are_apart(places, size, 1)
  var is_cut = List.filled(size + 1, false)
  var before = List.filled(size + 1, 0), after = List.filled(size + 1, size)
  is_cut[0] = true
  for at in 1..places.size {
    invariant every done in 0..at { is_cut[places[done]] }
    invariant every place in 0..=size {
      if is_cut[place] {
        any done in 0..at { places[done] == place }
      }
    }

    invariant every done in 1..at { before[places[done]] == places[done - 1] }
    invariant every done in 0..at - 1 { after[places[done]] == places[done + 1] }

    is_cut[places[at]] = true
    before[places[at]] = places[at - 1]
    after[places[at - 1]] = places[at]
  }

  Chain { is_cut, before, after }
}

pub fn Chain.remove(edit self, place: Int) {
  require 0 < place < @is_cut.size - 1 and @is_cut[place]
  claim @is_cut == (old @is_cut).with_item_at(place, false)
  claim @after == (old @after).with_item_at(old @before[place], old @after[place])
  claim @before == (old @before).with_item_at(old @after[place], old @before[place])
  claim never panics

  (from, to) = (@before[place], @after[place])
  @is_cut[place] = false
  @after[from] = to
  @before[to] = from
}

// Returns the cuts that are left, in order.
pub fn Chain.places(self) -> List<Int> {
  claim result.size >= 2 and result[0] == 0 and result[result.size - 1] == @is_cut.size - 1
  claim every place in result { 0 <= place < @is_cut.size and @is_cut[place] }
  claim every place in 0..@is_cut.size {
    if @is_cut[place] { result.has(place) }
  }

  claim every at in 1..result.size {
    result[at - 1] < result[at]
      and @after[result[at - 1]] == result[at]
      and @before[result[at]] == result[at - 1]
  }

  var found = List<Int>()
  for place, is_cut in @is_cut {
    invariant every done in found { 0 <= done < place and @is_cut[done] }

    invariant if 0 < place < @is_cut.size { @after[found[found.size - 1]] >= place }

    if is_cut { found.push(place) }
  }

  found
}
