// An item's scores, and how two items compare as the weight changes.
import u128
import ./weight { Weight }

part lemmas/entry

// The item at this index of the caller's list. Three lists of entries are in input order, and have
// the same names throughout the package:
// - `scored` has every item, with its own scores.
// - `remaining` has the items that aren't ruled out, with their own scores.
// - `blended` has those items with the numbers that are blended. With scales, these are their marks
//   times a common denominator. Without, it's the same as `remaining`.
pub data Entry { index: Size, first: Int, second: Int }

// Calls each score function once for each item.
pub fn score<Item>(items: [Item], first: fn(Item) -> Int, second: fn(Item) -> Int) -> List<Entry> {
  claim result.size == items.size and every index, entry in result {
    entry == Entry { index, first: first(items[index]), second: second(items[index]) }
  }

  var entries = List<Entry>()
  for index, item in items {
    entries.push(Entry { index, first: first(item), second: second(item) })
  }

  entries
}

// The blended score, times the weight's denominator.
pub spec fn Entry.blend(self, weight: Weight) -> Int {
  opaque
  weight.first_parts() * @first + weight.second_parts() * @second
}

// The order that a stable sort gives, with the highest blend first.
pub spec fn Entry.ranks_above(self, other: Entry, weight: Weight) -> Bool {
  @blend(weight) > other.blend(weight)
    or (@blend(weight) == other.blend(weight) and @index < other.index)
}

// A weight itself, or the weights on one side of it that are nearer than any other crossing.
pub type Side = just_below | at | just_above

// Like `ranks_above`, but beside a weight, the slopes decide a tie before input order does.
internal spec fn Entry.is_ahead_of(self, other: Entry, weight: Weight, side: Side) -> Bool {
  if @blend(weight) != other.blend(weight) { return @blend(weight) > other.blend(weight) }
  if side is :at or @slope() == other.slope() { return @index < other.index }
  if side is :just_below { @slope() < other.slope() } else { @slope() > other.slope() }
}

// Each entry has an index of its own. The indexes skip any items that are ruled out.
pub spec fn is_numbered(entries: [Entry]) -> Bool {
  every at, entry in entries { position_of(entries, entry.index) == at }
}

// Where an item's entry is, or the number of entries if it has none.
pub spec fn position_of(entries: [Entry], item: Int) -> Int {
  opaque

  claim 0 <= result <= entries.size
  claim if result < entries.size { entries[result].index == item }
  claim every at in 0..result { entries[at].index != item }

  entries.find_where(entry => entry.index == item) else entries.size
}

pub spec fn has_item(entries: [Entry], item: Int) -> Bool {
  position_of(entries, item) < entries.size
}

// This only means something if the item has an entry.
pub spec fn entry_of(entries: [Entry], item: Int) -> Entry {
  entries.get(position_of(entries, item)) else Entry { index: 0, first: 0, second: 0 }
}

// Whether this entry has the higher blend. A blend can overflow an i128, so this weighs the lead in
// one score against the deficit in the other.
pub fn Entry.outscores(self, other: Entry, weight: Weight) -> Bool {
  claim result == (@blend(weight) > other.blend(weight))

  first_gap = u128.mul_wide(weight.first_parts(), distance(@first, other.first))
  second_gap = u128.mul_wide(weight.second_parts(), distance(@second, other.second))
  match (@first > other.first, @second > other.second) {
    (true, true) => true
    (true, false) => first_gap > second_gap
    (false, true) => second_gap > first_gap
    (false, false) => false
  }
}

// The weight at which this entry is caught by one that is gaining on it, if that's from 0 to 1.
pub fn Entry.caught_by(self, chaser: Entry) -> Weight? {
  claim if result is some(weight) { @blend(weight) == chaser.blend(weight) }
  claim @is_caught_at(chaser, result)

  if @first < chaser.first or @second > chaser.second { return none }
  if @first == chaser.first and @second == chaser.second { return none }
  (lead, deficit) = (distance(@first, chaser.first), distance(chaser.second, @second))
  Weight.from_parts(deficit, lead) catch _ { never }
}

// How fast the blend rises with the weight.
pub fn Entry.slope(self) -> i128 { i128(@second) - i128(@first) }

pub fn distance(a: Int, b: Int) -> u64 { u64(i128(max(a, b)) - i128(min(a, b))) }

pub spec fn Entry.is_caught_at(self, chaser: Entry, due: Weight?) -> Bool {
  (lead, deficit) = (@first - chaser.first, chaser.second - @second)
  weight = due else return lead < 0 or deficit < 0 or (lead == 0 and deficit == 0)
  weight.first_parts() == deficit and weight.second_parts() == lead
}
