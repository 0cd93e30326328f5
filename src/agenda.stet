// Keeps the weight at which each pair of neighbors will meet, and finds the soonest.
import ./weight { Weight }

// The item in this place is caught by the one below it at this weight.
pub data Meeting { place: Size, weight: Weight }

// A tournament tree. The second half of the nodes has one for each place, and each node k from 1 up
// to those holds the sooner of nodes 2k and 2k + 1. Unlike a heap, it keeps no stale meetings.
pub type Agenda { pub readonly size: Size, nodes: List<Meeting?> } where nodes.size == 2 * size

pub fn Agenda.new(size: Size) -> Agenda { Agenda { size, nodes: List.filled(2 * size, none) } }

// The meeting with the lowest weight. Of several, it's the one nearest the top of the ranking.
pub fn Agenda.soonest(self) -> Meeting? {
  if @size == 0 { none } else { @nodes[1] }
}

// Replaces a place's meeting, or with none, cancels it.
pub fn Agenda.set(edit self, place: Size, weight: Weight?) {
  require place < @size

  var node = @size + place
  @nodes[node] = weight.map(at => Meeting { place, weight: at })
  while node > 1 {
    node /= 2
    @nodes[node] = sooner(@nodes[2 * node], @nodes[2 * node + 1])
  }
}

fn sooner(left: Meeting?, right: Meeting?) -> Meeting? {
  a = left else return right
  b = right else return left
  if a.weight.is_below(b.weight) or (a.weight == b.weight and a.place < b.place) { a } else { b }
}
