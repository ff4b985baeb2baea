// The course as it was recorded: packed sections under a tree. It knows nothing of checkpoints.

import parallel
import cpu/simd512
import ./geometry { Estimate, Nanometers, Point, Step, max_distance }
import ./mileposts { Mileposts }
import ./narrow { Narrow, rows_per_section, steps_per_section }
import ./tape { Tape }
import ./tree { Bounds, Summary, Tree }
import ./wide { Wide }

pub type BadRecording = too_few_points | too_long

pub BadRecording is Shown {
  fn text(self) -> Text {
    match self {
      :too_few_points => "a course needs at least two points"
      :too_long => "a course can't be longer than {max_distance.with_commas()} mm"
    }
  }
}

// A section's last point is also the next one's first.
pub type Section = narrow(Narrow) | wide(Wide)

const section_byte_size = 320

// The sections are packed in parts, which can go to different cores. Each has a tape of its own,
// with room at first for codes of 7 bits.
const sections_per_part = 32
const usual_tape_size = rows_per_section * 2 * 7

// Point n is in section n / 512, so the last section may have no steps.
pub type Route {
  pub readonly sections: List<Section>,
  pub readonly tape: Tape,
  pub readonly tree: Tree,
  mileposts: Mileposts,
  pub readonly point_count: Size,
  pub readonly length: Nanometers,
}

pub fn Route.new(points: [Point]) -> Route fails BadRecording {
  if points.size < 2 { fail :too_few_points }

  // These are allocated here, or each thread would keep a heap of its own.
  section_count = points.size.ceil_div(steps_per_section)
  var sections = List<Section>.filled(section_count, :narrow(narrow.placeholder))
  var summaries = List.filled(section_count, Summary { start: 0, bounds: tree.nowhere })
  var tapes = List.filled_by(section_count.ceil_div(sections_per_part), part => {
    Tape(usual_tape_size * min(sections_per_part, section_count - part * sections_per_part))
  })

  parallel.each_index(tapes.size, part => {
    edit tape = tapes[part]
    edit part_sections = sections.chunk_up_to(part, sections_per_part)
    edit part_summaries = summaries.chunk_up_to(part, sections_per_part)
    for i in 0..part_sections.size {
      first = (part * sections_per_part + i) * steps_per_section
      run = points[first..].first_items(steps_per_section + 1)
      packed = pack(run, edit tape) else fail BadRecording.too_long
      (part_sections[i], part_summaries[i].bounds) = packed
    }
  })

  // Only now is it known where each section starts, along the course and on the whole tape.
  var tape = Tape(tapes.sum(part => part.size.round_up(32)))
  var length: Nanometers = 0, tape_start = 0
  for index, edit section in sections {
    if index % sections_per_part == 0 { tape_start = tape.append(tapes[index / sections_per_part]) }
    start = length
    length = Nanometers.of(start + section.length()) else fail :too_long
    section.place(start, tape_start)
    summaries[index].start = start
  }

  mileposts = mileposts_of(sections, length)
  Route { sections, tape, tree: Tree(summaries), mileposts, point_count: points.size, length }
}

simd fn mileposts_of(sections: [Section], length: Nanometers) -> Mileposts {
  var index = 0, start = 0
  Mileposts(length, sections.size * rows_per_section, recorded => {
    while recorded > start + sections[index].length() {
      (index, start) = (index + 1, start + sections[index].length())
    }

    within = if sections[index] is :narrow(section) { section.rows_before(recorded) } else { 0.0 }
    Int((F64(index * rows_per_section) + within) * F64(1 << mileposts.fraction_bits))
  })
}

// Returns none if the section is too long for a course.
fn pack(points: [Point], edit tape: Tape) -> (Section, Bounds)? {
  if narrow.pack(points, edit tape) is some((section, bounds)) { return (:narrow(section), bounds) }

  section = try wide.pack(points)
  bounds = Bounds.enclosing(section.bounds)
  (:wide(section), bounds)
}

fn Section.place(edit self, start: Nanometers, tape_start: Size) {
  match edit self {
    :narrow(section) => section.place(start, tape_start)
    :wide(section) => section.place(start)
  }
}

fn Section.length(self) -> Nanometers {
  match self {
    :narrow(section) => section.length()
    :wide(section) => section.length
  }
}

fn Section.byte_size(self) -> Size {
  match self {
    :narrow(_) => section_byte_size
    :wide(section) => section_byte_size + section.byte_size()
  }
}

pub fn Route.byte_size(self) -> Size {
  @sections.sum(Section.byte_size) + @tape.byte_size() + @tree.byte_size() + @mileposts.byte_size()
}

pub inline fn Route.narrow_section(self, index: Size) -> read Narrow {
  :narrow(section) = @sections[index] else panic("a wide section was taken for a narrow one")
  section
}

// Returns the step that leaves the point with this index.
pub simd fn Route.step(self, index: Size) -> Step {
  simd512.enable()
  match @sections[index / steps_per_section] {
    :narrow(section) => section.step(@tape, index % steps_per_section)
    :wide(section) => section.step(index % steps_per_section)
  }
}

pub simd fn Route.point(self, index: Size) -> Point {
  require index < @point_count

  simd512.enable()
  match @sections[index / steps_per_section] {
    :narrow(section) => section.point(@tape, index % steps_per_section)
    :wide(section) => section.point(index % steps_per_section)
  }
}

pub simd fn Route.distance_of(self, index: Size) -> Nanometers {
  require index < @point_count

  claim if @estimate_distance(index) is some(near) { near.earliest <= result <= near.latest }

  simd512.enable()
  match @sections[index / steps_per_section] {
    :narrow(section) => section.distance_of(@tape, index % steps_per_section)
    :wide(section) => section.distance_of(index % steps_per_section)
  }
}

// Returns none in a wide section.
pub inline fn Route.estimate_distance(self, index: Size) -> Estimate? {
  :narrow(section) = @sections[index / steps_per_section] else return none
  section.estimate_distance(@tape, index % steps_per_section)
}

pub inline fn Route.position_at(self, recorded: Nanometers) -> Point {
  require recorded <= @length

  row = @mileposts.guess(recorded)
  if @sections.get(row / rows_per_section) is some(:narrow(section))
      and section.quick_position(@tape, row % rows_per_section, recorded) is some(spot) {
    return spot
  }

  @search_for_position(recorded)
}

simd fn Route.search_for_position(self, recorded: Nanometers) -> Point {
  simd512.enable()
  step = match @sections[@tree.section_at(recorded)] {
    :narrow(section) => section.step_reaching(@tape, recorded)
    :wide(section) => section.step_reaching(recorded)
  }

  step.position_at(recorded)
}
