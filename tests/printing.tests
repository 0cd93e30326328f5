import rankdial
import ./helpers { higher, lower, offers, ranked }

test "a crossing prints as its weight and its tie" {
  crossing = ranked(offers, lower, higher).crossings()[1]
  expect "{crossing}" == "at 1/2, place 1: [0, 3, 2] becomes [2, 3, 0]"
  expect "{crossing.ties[0]}" == "place 1: [0, 3, 2] becomes [2, 3, 0]"
}

test "a crossing's ties print from the top down, and lists of either print as any list does" {
  items = [(10, 8), (8, 10), (2, 0), (0, 2)]
  crossings = rankdial.rank(items, item => item.0, item => item.1).crossings()
  expect "{crossings}" == "[at 1/2, place 0: [0, 1] becomes [1, 0]; place 2: [2, 3] becomes [3, 2]]"
  expect "{crossings[0].ties}" == "[place 0: [0, 1] becomes [1, 0], place 2: [2, 3] becomes [3, 2]]"
}
