// A line through some points, as packed sections under a tree. It knows nothing of checkpoints, or
// of points that are left out, so it counts its own points, by rank (selection.stet). Only a
// section has an index here.

part proofs/route

import parallel
import cpu/simd512
import ./geometry {
  Estimate, Nanometers, Point, Step, is_too_long, max_distance, max_nanometers,
  never_past_the_finish, point_is_an_end, run_agrees, run_of, step_is_in_whole, walked,
  walked_stops,
}
import ./mileposts { Mileposts }
import ./narrow { Narrow, rows_per_section, steps_per_section }
import ./tape { Tape }
import ./tree { Bounds, Summary, Tree, comes_near, near_step_touches }
import ./wide { Wide }

pub type BadRecording = too_few_points | too_long

pub BadRecording is Shown {
  fn text(self) -> Text {
    match self {
      :too_few_points => "a course needs at least two points"
      :too_long => "a course can't be longer than {max_distance.with_commas()} mm"
    }
  }
}

// A section's last point is also the next one's first.
pub type Section = narrow(Narrow) | wide(Wide)

const section_byte_size = 320

// The sections are packed in parts, which can go to different cores. Each has a tape of its own,
// with room at first for codes of 7 bits.
const sections_per_part = 32
const usual_tape_size = rows_per_section * 2 * 7

// A part doesn't fail when it's too long, since no proof can follow a parallel pass that may fail.
type Part { tape: Tape, is_too_long: Bool = false }

// The point of rank n is in section n / 512, so the last section may have no steps.
pub type Route {
  pub readonly sections: List<Section>,
  pub readonly tape: Tape,
  pub readonly tree: Tree,
  mileposts: Mileposts,
  pub readonly point_count: Size,
  pub readonly length: Nanometers,
  pub readonly points: ProofOnly<List<Point>>,  // Those that it was packed from.
}
  claim @point_count == @points.size and @point_count >= 2
  claim @length == walked(@points, @point_count - 1)
  claim @tree.sections.size == @sections.size
  claim every index in 0..@sections.size { has_box(@tree.sections[index], @points, index) }
  claim @sections.size == @point_count.ceil_div(steps_per_section)
  claim every index in 0..@sections.size {
    @sections[index].is_packed(@points, index, @tape)
      and @sections[index].start() == walked(@points, index * steps_per_section)
  }

pub fn Route.new(points: [Point]) -> Route fails BadRecording {
  claim succeeds == (points.size >= 2 and not is_too_long(points))
  claim if succeeds { result.points == points }

  if points.size < 2 { fail :too_few_points }

  section_count = points.size.ceil_div(steps_per_section)
  var sections = List<Section>.filled(section_count, :narrow(narrow.placeholder))
  var summaries = List.filled(section_count, Summary { start: 0, bounds: tree.nowhere })
  parts = pack_in_parts(points, edit sections, edit summaries)
  if parts.any(part => part.is_too_long) { fail :too_long }

  // Only now is it known where each section starts, along the course and on the whole tape.
  var tape = Tape(parts.sum(part => part.tape.size.round_up(32)))
  var length: Nanometers = 0, tape_start = 0
  for index in 0..section_count {
    invariant length == walked(points, index * steps_per_section)
    invariant every done in 0..index {
      sections[done].is_packed(points, done, tape)
        and sections[done].start() == walked(points, done * steps_per_section)
    }

    invariant index % sections_per_part == 0
      or tape.has_copy(parts[index / sections_per_part].tape, tape_start)

    if index % sections_per_part == 0 {
      spec before = tape
      tape_start = tape.append(parts[index / sections_per_part].tape)
      prove every done in 0..index { sections[done].is_on(tape) } by {
        stays_on_tape(sections[done], before, tape)
      }
    }

    start = length
    proof never_past_the_finish(points, (index + 1) * steps_per_section)
    proof run_agrees(points, index * steps_per_section, steps_per_section, steps_per_section)
    length = Nanometers.of(start + sections[index].length()) else fail :too_long
    sections[index].place(start, tape_start)
    summaries[index].start = start
  }

  mileposts = mileposts_of(sections, length)
  Route {
    sections,
    tape,
    tree: Tree(summaries),
    mileposts,
    point_count: points.size,
    length,
    points: proof_only(points),
  }
}

fn pack_in_parts(
  points: [Point],
  edit sections: [Section],
  edit summaries: [Summary],
) -> List<Part> {
  proved require summaries.size == sections.size
  proved require sections.size == points.size.ceil_div(steps_per_section)

  claim never panics
  claim result.size == sections.size.ceil_div(sections_per_part)
  claim every part in result { not part.is_too_long or is_too_long(points) }
  claim every index in 0..sections.size {
    result[index / sections_per_part].has(sections[index], summaries[index], points, index)
  }

  // The tapes are allocated here, or each thread would keep a heap of its own.
  count = sections.size
  var parts = List<Part>()
  for part in 0..count.ceil_div(sections_per_part) {
    parts.push(Part {
      tape: Tape(usual_tape_size * min(sections_per_part, count - part * sections_per_part)),
    })
  }

  parallel.each_index(parts.size, part => {
    edit part_sections = sections.chunk_up_to(part, sections_per_part)
    edit part_summaries = summaries.chunk_up_to(part, sections_per_part)
    parts[part].pack(points, part * sections_per_part, edit part_sections, edit part_summaries)
  })

  parts
}

// Packs consecutive sections, the first of which has the index `first` in the whole route.
fn Part.pack(
  edit self,
  points: [Point],
  first: Size,
  edit sections: [Section],
  edit summaries: [Summary],
) {
  proved require summaries.size == sections.size
  proved require first + sections.size <= points.size.ceil_div(steps_per_section)

  claim never panics
  claim if @is_too_long { old @is_too_long or is_too_long(points) }
  claim every i in 0..sections.size { @has(sections[i], summaries[i], points, first + i) }

  for i in 0..sections.size {
    spec before = @tape
    run = points[(first + i) * steps_per_section..].first_items(steps_per_section + 1)
    (section, bounds) = pack(run, edit @tape) else {
      proof run_is_no_longer(points, (first + i) * steps_per_section)
      @is_too_long = true
      return
    }

    prove every done in 0..i { sections[done].is_on(@tape) } by {
      stays_on_tape(sections[done], before, @tape)
    }

    (sections[i], summaries[i].bounds) = (section, bounds)
  }
}

simd fn mileposts_of(sections: [Section], length: Nanometers) -> Mileposts {
  var index = 0, start = 0
  Mileposts(length, sections.size * rows_per_section, recorded => {
    while recorded > start + sections[index].length() {
      (index, start) = (index + 1, start + sections[index].length())
    }

    within = if sections[index] is :narrow(section) { section.rows_before(recorded) } else { 0.0 }
    Int((F64(index * rows_per_section) + within) * F64(1 << mileposts.fraction_bits))
  })
}

// Returns none if the section is too long for a course.
fn pack(points: [Point], edit tape: Tape) -> (Section, Bounds)? {
  require 1 <= points.size <= steps_per_section + 1

  claim never panics
  claim tape.has_copy(old tape, 0)
  claim if result is none { is_too_long(points) }
  claim if result is some((section, _)) { section.points() == points and section.is_on(tape) }
  claim if result is some((_, bounds)) { bounds.encloses(points) }

  if narrow.pack(points, edit tape) is some((section, bounds)) { return (:narrow(section), bounds) }

  section = try wide.pack(points)
  bounds = Bounds.enclosing(section.bounds)
  (:wide(section), bounds)
}

fn Section.place(edit self, start: Nanometers, tape_start: Size) {
  proved require start + @length() <= max_nanometers

  claim @start() == start and @points() == (old self).points()
  claim every tape: Tape {
    every whole: Tape {
      if (old self).is_on(tape) and whole.has_copy(tape, tape_start) { @is_on(whole) }
    }
  }

  match edit self {
    :narrow(section) => section.place(start, tape_start)
    :wide(section) => section.place(start)
  }
}

fn Section.length(self) -> Nanometers {
  claim result == walked(@points(), steps_per_section)

  match self {
    :narrow(section) => section.length()
    :wide(section) => section.length
  }
}

fn Section.byte_size(self) -> Size {
  match self {
    :narrow(_) => section_byte_size
    :wide(section) => section_byte_size + section.byte_size()
  }
}

pub fn Route.byte_size(self) -> Size {
  @sections.sum(Section.byte_size) + @tape.byte_size() + @tree.byte_size() + @mileposts.byte_size()
}

pub inline fn Route.narrow_section(self, index: Size) -> read Narrow {
  :narrow(section) = @sections[index] else panic("a wide section was taken for a narrow one")
  section
}

pub simd fn Route.point(self, rank: Size) -> Point {
  require rank < @point_count

  claim result == @points[rank]

  simd512.enable()
  match @sections[rank / steps_per_section] {
    :narrow(section) => section.point(@tape, rank % steps_per_section)
    :wide(section) => section.point(rank % steps_per_section)
  }
}

// Returns every point, much sooner than asking for each would.
pub simd fn Route.unpack(self) -> List<Point> {
  claim result == @points

  simd512.enable()
  var points = List.filled(@point_count, Point { x: 0, y: 0 })
  for index, packed in @sections {
    edit run = points.chunk_up_to(index, steps_per_section)
    match packed {
      :narrow(section) => section.unpack(@tape, edit run)
      :wide(section) => section.unpack(edit run)
    }
  }

  points
}

pub simd fn Route.distance_of(self, rank: Size) -> Nanometers {
  require rank < @point_count

  claim result == walked(@points, rank)

  simd512.enable()
  proof run_agrees(
    @points,
    rank - rank % steps_per_section,
    steps_per_section,
    rank % steps_per_section,
  )
  match @sections[rank / steps_per_section] {
    :narrow(section) => section.distance_of(@tape, rank % steps_per_section)
    :wide(section) => section.distance_of(rank % steps_per_section)
  }
}

// Returns none in a wide section.
pub inline fn Route.estimate_distance(self, rank: Size) -> Estimate? {
  claim if result is some(near) { near.low <= walked(@points, rank) <= near.high }

  :narrow(section) = @sections[rank / steps_per_section] else return none
  proof run_agrees(
    @points,
    rank - rank % steps_per_section,
    steps_per_section,
    rank % steps_per_section,
  )
  section.estimate_distance(@tape, rank % steps_per_section)
}

pub inline fn Route.position_at(self, recorded: Nanometers) -> Point {
  require recorded <= @length

  row = @mileposts.guess(recorded)
  if @sections.get(row / rows_per_section) is some(:narrow(section))
      and section.quick_position(@tape, row % rows_per_section, recorded) is some(spot) {
    return spot
  }

  @search_for_position(recorded)
}

// This is position_at with no shortcuts.
pub simd fn Route.search_for_position(self, recorded: Nanometers) -> Point {
  claim every rank in 0..@point_count {
    if walked(@points, rank) == recorded { result == @points[rank] }
  }

  simd512.enable()
  found = @tree.section_at(recorded)
  step = match @sections[found] {
    :narrow(section) => section.step_reaching(@tape, recorded)
    :wide(section) => section.step_reaching(recorded)
  }

  spec from = found * steps_per_section
  proof step_is_in_whole(step, @points, from, steps_per_section, 0)
  spot = step.position_at(recorded)
  prove every first in from..from + steps_per_section {
    every rank in 0..@point_count {
      if step.leaves(@points, first, 0) and walked(@points, rank) == recorded {
        spot == @points[rank]
      }
    }
  } by {
    point_is_an_end(step, @points, first, rank)
  }

  spot
}

// The tree finds the section of every step that could come within `reach` of a place.
pub proof fn no_step_is_missed(route: Route, step: Size, center: Point, reach: Size) {
  require step + 1 < route.point_count
  require comes_near(route.points[step], route.points[step + 1], center, reach)

  claim route.tree.is_in(Bounds.around(center, reach), step / steps_per_section)
}
