// Says which points of a recording are kept. There are two ways to count points. A point's *index*
// is its place in the recording, which never changes, and is all that a user sees. Its *rank* is
// its place among those that are kept, which is how a route of just those counts it.

part proofs/selection

import ./geometry { Point }

// The indexes of a first and a last point. Both are in the range.
pub data PointRange { first: Size, last: Size }

// A range that's left out, and how many points are kept before it.
data Cut { first: Size, last: Size, kept_before: Size }

pub type Selection {
  pub readonly point_count: Size,
  cuts: List<Cut>,
  pub readonly is_kept: ProofOnly<List<Bool>>,  // A flag for each point.
}
  claim @is_kept.size == @point_count and describes(@cuts, @is_kept, @point_count)

// Keeps every point.
pub fn Selection.new(point_count: Size) -> Selection {
  claim result.point_count == point_count and result.keeps_all()

  Selection {
    point_count,
    cuts: [],
    is_kept: proof_only(range_list(0, point_count).map(_ => true)),
  }
}

// Keeps each point whose flag is set.
pub fn Selection.of(is_kept: [Bool]) -> Selection {
  claim result.is_kept == is_kept

  var cuts = List<Cut>(), kept_before = 0
  for index in 0..is_kept.size {
    // The cuts are right as far as this point, which may yet lengthen the last of them.
    invariant kept_before == count_kept(is_kept, index) and describes(cuts, is_kept, index)

    if is_kept[index] {
      kept_before += 1
    } else if index > 0 and not is_kept[index - 1] {
      cuts[cuts.size - 1].last = index
    } else {
      cuts.push(Cut { first: index, last: index, kept_before })
    }
  }

  Selection { point_count: is_kept.size, cuts, is_kept: proof_only(is_kept) }
}

// Returns this selection with one range all kept, or all left out.
pub fn Selection.with_range(self, range: PointRange, is_kept: Bool) -> Selection {
  require range.first <= range.last < @point_count

  claim result.point_count == @point_count
  claim every index in 0..@point_count {
    result.is_kept[index]
      == if range.first <= index <= range.last { is_kept } else { @is_kept[index] }
  }

  var flags = @flags()
  flags[range.first..range.last + 1].fill(is_kept)
  Selection.of(flags)
}

// Returns this selection with every range all kept. It visits each point once, however much the
// ranges overlap.
pub fn Selection.with_ranges_kept(self, ranges: [PointRange]) -> Selection {
  require every range in ranges { range.first <= range.last < @point_count }

  claim result.point_count == @point_count
  claim every index in 0..@point_count {
    result.is_kept[index] == (@is_kept[index] or is_in_any(ranges, index))
  }

  // For each point, this is just past the end of the longest range that starts there.
  var ends = List.filled(@point_count, 0)
  for at, range in ranges {
    invariant every i in 0..at { ranges[i].last < ends[ranges[i].first] }
    invariant every first in 0..@point_count {
      every n in first..ends[first] { is_in_any(ranges, n) }
    }

    ends[range.first] = max(ends[range.first], range.last + 1)
  }

  var flags = @flags(), end = 0
  for index in 0..@point_count {
    invariant every first in 0..index { ends[first] <= end }
    invariant every n in index..end { is_in_any(ranges, n) }
    invariant every n in 0..@point_count {
      flags[n] == (@is_kept[n] or (n < index and is_in_any(ranges, n)))
    }

    end = max(end, ends[index])
    if index < end { flags[index] = true }
  }

  Selection.of(flags)
}

// Returns a flag for each point, which is set if it's kept.
pub fn Selection.flags(self) -> List<Bool> {
  claim result == @is_kept

  var is_kept = List.filled(@point_count, true)
  for at, cut in @cuts {
    invariant every n in 0..@point_count { is_kept[n] == (@is_kept[n] or n >= end_of(@cuts, at)) }

    is_kept[cut.first..cut.last + 1].fill(false)
  }

  is_kept
}

pub fn Selection.keeps_all(self) -> Bool {
  claim result == every index in 0..@point_count { @is_kept[index] }

  prove if @cuts.first() is some(cut) { not @is_kept[cut.first] }
  @cuts.is_empty()
}

pub fn Selection.left_out(self) -> List<PointRange> {
  claim lists_what_is_left_out(result, @is_kept)

  @cuts.map(cut => PointRange { first: cut.first, last: cut.last })
}

// Returns the ranges that this leaves out and an earlier selection kept.
pub fn Selection.left_out_since(self, earlier: Selection) -> List<PointRange> {
  require earlier.point_count == @point_count

  claim @lists_what_went(result, earlier)

  (is_kept, was_kept) = (@flags(), earlier.flags())
  Selection.of(List.filled_by(@point_count, n => is_kept[n] or not was_kept[n])).left_out()
}

// Returns none if the point is left out, or doesn't exist.
pub inline fn Selection.rank_of(self, index: Int) -> Size? {
  claim never panics
  claim (result is not none) == @keeps(index)
  claim if result is some(rank) { rank == @rank(index) }

  if not (0 <= index < @point_count) { return none }
  passed = @cuts.partition_point(each => each.first <= index)
  proof ranks_after_cut(self, passed)
  cut = @cuts.get(passed - 1) else return index
  if index > cut.last { cut.kept_before + (index - cut.last - 1) } else { none }
}

pub fn Selection.index_at(self, rank: Size) -> Size {
  claim if rank < @kept_count() { @keeps(result) and @rank(result) == rank }

  passed = @cuts.partition_point(each => each.kept_before <= rank)
  proof ranks_after_cut(self, passed)
  cut = @cuts.get(passed - 1) else return rank
  cut.last + 1 + (rank - cut.kept_before)
}

// Returns those of a recording's points that are kept.
pub fn Selection.kept_of(self, points: [Point]) -> List<Point> {
  require points.size == @point_count

  claim @picks(points, result)

  var kept = List<Point>(), next = 0
  kept.reserve(points.size)
  for at, cut in @cuts {
    invariant next == end_of(@cuts, at) and kept.size == @rank(next)
    invariant every n in 0..next {
      if @is_kept[n] { kept.get(@rank(n)) == points[n] }
    }

    proof ranks_after_cut(self, at)
    kept.extend(points[next..cut.first])
    next = cut.last + 1
  }

  proof ranks_after_cut(self, @cuts.size)
  kept.extend(points[next..])
  kept
}

pub fn Selection.byte_size(self) -> Size { 24 * @cuts.size }
