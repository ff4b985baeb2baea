test "a guess is right unless a number shares the key's bucket" {
  var guide = Guide(1_000_000)
  for number in [700_000, 5000, 300_000] { guide.add(number) }
  expect [0, 7000, 302_000, 999_999].map(key => guide.guess(key)) == [0, 1, 2, 3]
  expect guide.guess(5001) == 0
}

test "any key and any count of numbers give some guess" {
  var guide = Guide(each(0, 5000))
  for number in 0..300 { guide.add(number) }
  guide.add(Int.max_value())
  expect guide.guess(0) == 0 and guide.guess(Int.max_value()) == 255
}
