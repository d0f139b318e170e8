import ./samples { hear, state_of, ventilated_board }

type WordNumber = Int where 0 <= it < 6
type Ending = List<WordNumber> where it.size <= 3

test "whatever words a fan or a sensor sends, only plain good news leaves its tunnel with air" (
  ending: Ending,
) {
  (start, good) = each(("fan east", "running"), ("air east co", "1"))
  words = ending.map(number => ["running", "1", "085", "not", "ppm", "-"][number]).join(" ")
  var board = ventilated_board(0)
  hear(edit board, 1s, ["{start} {words}"]) catch _ {}
  expect (state_of(board, "east") is :closed) == (words != good)
}
