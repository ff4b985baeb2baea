test "ranges are listed in order, and those that touch are one" {
  selection = Selection.of([false, true, true, false, false, false, true, false])
  expect selection.left_out().map(range => (range.first, range.last)) == [(0, 0), (3, 5), (7, 7)]
  expect not selection.keeps_all()
}

test "with nothing left out, a point's rank is its index" {
  selection = Selection(3)
  expect selection.keeps_all() and Selection.of([true, true, true]).keeps_all()
  expect selection.rank_of(2) == 2 and selection.index_at(2) == 2
  expect selection.rank_of(each(Int.min_value(), -1, 3, Int.max_value())) is none
}

test "the kept points are counted in order" (is_kept: List<Bool>) {
  selection = Selection.of(is_kept)
  expect selection.flags() == is_kept

  var rank = 0
  for index, flag in is_kept {
    if flag {
      expect selection.rank_of(index) == rank and selection.index_at(rank) == index
      rank += 1
    } else {
      expect selection.rank_of(index) is none
    }
  }
}
