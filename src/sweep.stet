// Turns the dial from one meeting of neighbors to the next.
import ./agenda { Agenda }
import ./entry { Entry }
import ./weight { Weight }

// The items in places start..end tie at this weight, and leave it in the opposite order. Reversing
// them at once takes one step, where swapping each pair would take a step for every pair.
//
// That also flips items with identical scores. They're always side by side, so whatever reports an
// order has to put them back, as it does for any tie.
pub data Turn { weight: Weight, start: Size, end: Size }

pub fn Turn.apply(self, edit order: List<Entry>) { order[@start..@end].reverse() }

// Sorts entries as they stand just below a weight, so that a tie at that weight is still to come.
pub fn sort_on_arrival(edit entries: List<Entry>, weight: Weight) {
  entries.sort_with((a, b) => {
    a.outscores(b, weight) or (not b.outscores(a, weight) and a.slope() < b.slope())
  })
}

// Returns every turn from the given order up to and including a weight, by weight and then place.
pub fn find_turns(take order: List<Entry>, to: Weight) -> List<Turn> {
  var turns = List<Turn>(), meetings = Agenda(order.size)
  schedule(edit meetings, order, 0, order.size)
  while meetings.soonest() is some(meeting) and not to.is_below(meeting.weight) {
    turn = tie_around(order, meeting.place, meeting.weight)
    turn.apply(edit order)
    schedule(edit meetings, order, turn.start, turn.end)
    turns.push(turn)
  }

  turns
}

// Updates the meeting of each pair of neighbors that has an item in places start..end.
fn schedule(edit meetings: Agenda, order: [Entry], start: Size, end: Size) {
  for place in max(start - 1, 0)..min(end, order.size - 1) {
    meetings.set(place, order[place].caught_by(order[place + 1]))
  }
}

// Finds all the items that tie with the one in a place.
fn tie_around(order: [Entry], place: Size, weight: Weight) -> Turn {
  var start = place
  while start > 0 and not order[start - 1].outscores(order[place], weight) { start -= 1 }
  Turn { weight, start, end: end_of_tie(order, place, weight) }
}

// Returns the first place after this one whose blend is lower, or else the number of places.
pub fn end_of_tie(order: [Entry], place: Size, weight: Weight) -> Size {
  var end: Size = place + 1
  while end < order.size and not order[place].outscores(order[end], weight) { end += 1 }
  end
}
