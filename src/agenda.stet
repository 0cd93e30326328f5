// Keeps the weight at which each pair of neighbors will meet, and finds the soonest.
import ./weight { Weight }

// The item in this place is caught by the one below it at this weight.
pub data Meeting { place: Size, weight: Weight }

// A tournament tree. The second half of the nodes has one for each place, and each node k from 1 up
// to those holds the sooner of nodes 2k and 2k + 1. Unlike a heap, it keeps no stale meetings.
pub type Agenda { pub readonly size: Size, nodes: List<Meeting?> } where nodes.size == 2 * size
  claim every node in 1..@size { holds_winner(@nodes, node) }
  claim every node in @size..2 * @size {
    if @nodes[node] is some(meeting) { meeting.place == node - @size }
  }

pub fn Agenda.new(size: Size) -> Agenda {
  claim result.size == size
  claim every place in 0..size { result.due(place) is none }

  Agenda { size, nodes: List.filled(2 * size, none) }
}

// The weight of a place's meeting, if it has one.
pub spec fn Agenda.due(self, place: Int) -> Weight? {
  if 0 <= place < @size and @nodes[@size + place] is some(meeting) { meeting.weight } else { none }
}

// The meeting with the lowest weight. Of several, it's the one nearest the top of the ranking.
pub fn Agenda.soonest(self) -> Meeting? {
  claim if result is some(meeting) { identical(@due(meeting.place), some(meeting.weight)) }
  claim every place in 0..@size {
    if @due(place) is some(weight) { is_no_later(result, Meeting { place, weight }) }
  }

  if @size == 0 { return none }
  proof comes_from_a_leaf(self, 1)
  prove every place in 0..@size { is_no_later(@nodes[1], @nodes[@size + place]) } by {
    root_is_soonest(self, @size + place)
  }

  @nodes[1]
}

// Replaces a place's meeting, or with none, cancels it.
pub fn Agenda.set(edit self, place: Size, weight: Weight?) {
  require place < @size
  claim @size == old @size and identical(@due(place), weight)
  claim every other in 0..@size {
    other == place or identical(@due(other), (old self).due(other))
  }

  var node = @size + place

  // Identical neighbors never meet, and a tie may have thousands of them.
  if weight is none and @nodes[node] is none { return }

  @nodes[node] = weight.map(at => Meeting { place, weight: at })
  while node > 1 {
    invariant every other in 1..@size { other == node / 2 or holds_winner(@nodes, other) }

    node /= 2
    @nodes[node] = sooner(@nodes[2 * node], @nodes[2 * node + 1])
  }
}

fn sooner(left: Meeting?, right: Meeting?) -> Meeting? {
  claim is_winner(result, left, right)

  a = left else return right
  b = right else return left
  if a.weight.is_below(b.weight) or (a.weight == b.weight and a.place < b.place) { a } else { b }
}

spec fn holds_winner(nodes: [Meeting?], node: Int) -> Bool {
  1 <= node
    and 2 * node + 1 < nodes.size
    and is_winner(nodes[node], nodes[2 * node], nodes[2 * node + 1])
}

spec fn is_winner(winner: Meeting?, left: Meeting?, right: Meeting?) -> Bool {
  (identical(winner, left) or identical(winner, right))
    and is_no_later(winner, left)
    and is_no_later(winner, right)
}

spec fn is_no_later(first: Meeting?, second: Meeting?) -> Bool {
  b = second else return true
  a = first else return false
  a.weight.at_most(b.weight) and (a.place <= b.place or not b.weight.at_most(a.weight))
}

proof fn root_is_soonest(agenda: Agenda, node: Int) {
  require 1 <= node < agenda.nodes.size
  claim is_no_later(agenda.nodes[1], agenda.nodes[node])
  decreases node

  if node > 1 { root_is_soonest(agenda, node / 2) }
}

proof fn comes_from_a_leaf(agenda: Agenda, node: Int) {
  require 1 <= node < agenda.nodes.size
  claim if agenda.nodes[node] is some(meeting) {
    identical(agenda.due(meeting.place), some(meeting.weight))
  }

  decreases agenda.nodes.size - node

  if node < agenda.size {
    comes_from_a_leaf(agenda, 2 * node)
    comes_from_a_leaf(agenda, 2 * node + 1)
  }
}
