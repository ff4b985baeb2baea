part of selection

// How many of the points before this one are kept.
pub spec fn count_kept(is_kept: [Bool], index: Int) -> Int {
  claim 0 <= result <= max(index, 0)

  if index <= 0 {
    0
  } else {
    count_kept(is_kept, index - 1) + Int(is_kept.get(index - 1) == true)
  }
}

pub spec fn Selection.keeps(self, index: Int) -> Bool {
  0 <= index < @point_count and @is_kept[index]
}

pub spec fn Selection.rank(self, index: Int) -> Int { count_kept(@is_kept, index) }

pub spec fn Selection.kept_count(self) -> Int { @rank(@point_count) }

// Whether `kept` is just the kept points of a recording, in their order.
pub spec fn Selection.picks(self, recording: [Point], kept: [Point]) -> Bool {
  recording.size == @point_count and kept.size == @kept_count() and every index in 0..@point_count {
    if @is_kept[index] { kept.get(@rank(index)) == recording[index] }
  }
}

pub spec fn is_in_any(ranges: [PointRange], index: Int) -> Bool {
  any range in ranges { range.first <= index <= range.last }
}

// Whether ranges are in order, don't touch, and have just the points that aren't kept.
pub spec fn lists_what_is_left_out(ranges: [PointRange], is_kept: [Bool]) -> Bool {
  (every range in ranges { range.first <= range.last < is_kept.size })
    and (every i in 1..ranges.size { ranges[i - 1].last + 1 < ranges[i].first })
    and every index in 0..is_kept.size {
      is_kept[index] == not any range in ranges { range.first <= index <= range.last }
    }
}

// This says the same of the points that an earlier selection kept and this one doesn't.
pub spec fn Selection.lists_what_went(self, ranges: [PointRange], earlier: Selection) -> Bool {
  (every range in ranges { range.first <= range.last < @point_count })
    and (every i in 1..ranges.size { ranges[i - 1].last + 1 < ranges[i].first })
    and every index in 0..@point_count {
      (earlier.keeps(index) and not @keeps(index))
        == any range in ranges { range.first <= index <= range.last }
    }
}

// Whether these are the cuts for the points before `end`.
spec fn describes(cuts: [Cut], is_kept: [Bool], end: Int) -> Bool {
  end <= is_kept.size
    and (every cut in cuts {
      cut.first <= cut.last < end and cut.kept_before == count_kept(is_kept, cut.first)
    })
    and (every j in 0..cuts.size {
      every i in 0..j { cuts[i].last + 1 < cuts[j].first }
    })
    and every index in 0..end {
      is_kept[index] == not any cut in cuts { cut.first <= index <= cut.last }
    }
}

// The index of the point that follows the first few cuts.
spec fn end_of(cuts: [Cut], count: Int) -> Int {
  if cuts.get(count - 1) is some(cut) { cut.last + 1 } else { 0 }
}

// From the end of one cut to the start of the next, every point is kept and has the next rank.
proof fn ranks_after_cut(selection: Selection, count: Int) {
  require 0 <= count <= selection.cuts.size

  spec from = end_of(selection.cuts, count)
  spec to = selection.cuts.get(count)?.first else selection.point_count

  claim selection.rank(from) == (selection.cuts.get(count - 1)?.kept_before else 0)
  claim every index in from..to { selection.is_kept[index] }
  claim every index in from..=to { selection.rank(index) == selection.rank(from) + index - from }
}

pub proof fn count_of_alike(is_kept: [Bool], from: Int, to: Int, flag: Bool) {
  require 0 <= from <= to <= is_kept.size, every index in from..to { is_kept[index] == flag }
  decreases to - from

  claim count_kept(is_kept, to) == count_kept(is_kept, from) + if flag { to - from } else { 0 }

  if from < to { count_of_alike(is_kept, from, to - 1, flag) }
}

pub proof fn ranks_rise(selection: Selection, earlier: Int, later: Int) {
  require earlier <= later
  decreases later - earlier

  claim selection.rank(earlier) <= selection.rank(later)
  claim if earlier < later and selection.keeps(earlier) {
    selection.rank(earlier) < selection.rank(later)
  }

  if earlier < later { ranks_rise(selection, earlier, later - 1) }
}

// With nothing left out, a recording is its own kept points, and nothing else is.
pub proof fn all_are_picked(selection: Selection, recording: [Point], kept: [Point]) {
  require selection.keeps_all(), recording.size == selection.point_count

  claim selection.picks(recording, kept) == (kept == recording)
}
