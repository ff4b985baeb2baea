test "ranges are listed in order, and those that touch are one" {
  selection = Selection.of([false, true, true, false, false, false, true, false])
  expect selection.left_out().map(range => (range.first, range.last)) == [(0, 0), (3, 5), (7, 7)]
  expect not selection.keeps_all()
}

test "with nothing left out, a point's index is its number" {
  selection = Selection(3)
  expect selection == Selection.of([true, true, true]) and selection.keeps_all()
  expect selection.index_of(2) == 2 and selection.number_of(2) == 2
  expect selection.index_of(each(Int.min_value(), -1, 3, Int.max_value())) is none
}

test "the kept points are counted in order" (is_kept: List<Bool>) {
  selection = Selection.of(is_kept)
  expect selection.flags() == is_kept

  var index = 0
  for number, flag in is_kept {
    if flag {
      expect selection.index_of(number) == index and selection.number_of(index) == number
      index += 1
    } else {
      expect selection.index_of(number) is none
    }
  }
}
