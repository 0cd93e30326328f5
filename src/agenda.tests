type Places = Int where 1 <= it <= 9
type Quarters = Int where 0 <= it <= 4

expect Agenda(0).soonest() is none

test "it agrees with a search of a list" (size: Places, changes: List<(u8, Quarters?)>) {
  var agenda = Agenda(size), model = Map<Int, Int>()
  for (pick, quarters) in changes {
    place = Int(pick) % size
    if quarters is some(count) {
      agenda.set(place, Weight(count, 4))
      model[place] = count
    } else {
      agenda.set(place, none)
      _ = model.swap_remove(place)
    }

    if model.map((at, count) => (count, at)).min() is some((count, at)) {
      expect agenda.soonest() == Meeting { place: at, weight: Weight(count, 4) }
    } else {
      expect agenda.soonest() is none
    }
  }
}
