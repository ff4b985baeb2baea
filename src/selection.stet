// Says which points of a recording are kept. A point's *number* is its place in the recording, and
// its *rank* is its place among those that are kept, which is its index in a route of just those.

import ./geometry { Point }

// The numbers of a first and a last point. Both are in the range.
pub data PointRange { first: Size, last: Size }

// A range that's left out, and how many points are kept before it.
data Cut { first: Size, last: Size, kept_before: Size }

// The cuts are in order, and no two touch.
pub type Selection { pub readonly point_count: Size, cuts: List<Cut> }

// Keeps every point.
pub fn Selection.new(point_count: Size) -> Selection { Selection { point_count, cuts: [] } }

// Keeps each point whose flag is set.
pub fn Selection.of(is_kept: [Bool]) -> Selection {
  var cuts = List<Cut>(), kept_before = 0
  for number in 0..is_kept.size {
    if is_kept[number] {
      kept_before += 1
    } else if number > 0 and not is_kept[number - 1] {
      cuts[cuts.size - 1].last = number
    } else {
      cuts.push(Cut { first: number, last: number, kept_before })
    }
  }

  Selection { point_count: is_kept.size, cuts }
}

// Returns a flag for each point, which is set if it's kept.
pub fn Selection.flags(self) -> List<Bool> {
  var is_kept = List.filled(@point_count, true)
  for cut in @cuts { is_kept[cut.first..cut.last + 1].fill(false) }
  is_kept
}

pub fn Selection.keeps_all(self) -> Bool { @cuts.is_empty() }

pub fn Selection.left_out(self) -> List<PointRange> {
  @cuts.map(cut => PointRange { first: cut.first, last: cut.last })
}

// Returns none if the point is left out, or doesn't exist.
pub inline fn Selection.rank_of(self, number: Int) -> Size? {
  if not (0 <= number < @point_count) { return none }
  cut = @cuts.get(@cuts.partition_point(each => each.first <= number) - 1) else return number
  if number > cut.last { cut.kept_before + (number - cut.last - 1) } else { none }
}

pub fn Selection.number_at(self, rank: Size) -> Size {
  cut = @cuts.get(@cuts.partition_point(each => each.kept_before <= rank) - 1) else return rank
  cut.last + 1 + (rank - cut.kept_before)
}

// Returns those of a recording's points that are kept.
pub fn Selection.kept_of(self, points: [Point]) -> List<Point> {
  require points.size == @point_count

  var kept = List<Point>(), next = 0
  kept.reserve(points.size)
  for cut in @cuts {
    kept.extend(points[next..cut.first])
    next = cut.last + 1
  }

  kept.extend(points[next..])
  kept
}

pub fn Selection.byte_size(self) -> Size { 24 * @cuts.size }
