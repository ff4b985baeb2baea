// The course as it was recorded: packed sections under a tree. It knows nothing of checkpoints.

import hint
import cpu/simd512
import ./geometry { Estimate, Nanometers, Point, Step, max_distance }
import ./mileposts { Mileposts }
import ./narrow { Narrow, rows_per_section, steps_per_section }
import ./tape { Tape }
import ./tree { Bounds, Summary, Tree }
import ./wide { Wide }

pub type BadRecording = too_few_points | too_long

pub BadRecording is Shown {
  fn text(self) -> Text {
    match self {
      :too_few_points => "a course needs at least two points"
      :too_long => "a course can't be longer than {max_distance.with_commas()} mm"
    }
  }
}

// A section's last point is also the next one's first.
pub type Section = narrow(Narrow) | wide(Wide)

const section_byte_size = 320

// Point n is in section n / 512, so the last section may have no steps.
pub type Route {
  pub readonly sections: List<Section>,
  pub readonly tape: Tape,
  pub readonly tree: Tree,
  mileposts: Mileposts,
  pub readonly point_count: Size,
  pub readonly length: Nanometers,
}

pub fn Route.new(points: [Point]) -> Route fails BadRecording {
  if points.size < 2 { fail :too_few_points }

  var sections = List<Section>(), tape = Tape(), summaries = List<Summary>()
  var length: Nanometers = 0
  for first in 0..points.size by steps_per_section {
    run = points[first..].first_items(steps_per_section + 1)
    (section, bounds) = pack(run, length, edit tape) else fail :too_long
    summaries.push(Summary { start: length, bounds })
    length = Nanometers.of(length + section.length()) else fail :too_long
    sections.push(section)
  }

  sections.shrink_to_fit()
  tape.shrink_to_fit()
  mileposts = mileposts_of(sections, length)
  Route { sections, tape, tree: Tree(summaries), mileposts, point_count: points.size, length }
}

simd fn mileposts_of(sections: [Section], length: Nanometers) -> Mileposts {
  var index = 0, start = 0
  Mileposts(length, sections.size * rows_per_section, recorded => {
    while recorded > start + sections[index].length() {
      (index, start) = (index + 1, start + sections[index].length())
    }

    within = if sections[index] is :narrow(section) { section.rows_before(recorded) } else { 0.0 }

    Int((F64(index * rows_per_section) + within) * F64(1 << mileposts.fraction_bits))
  })
}

// Returns none if the section is too long for a course.
fn pack(points: [Point], start: Nanometers, edit tape: Tape) -> (Section, Bounds)? {
  if narrow.pack(points, start, edit tape) is some((section, bounds)) {
    return (:narrow(section), bounds)
  }

  (:wide(try wide.pack(points, start)), Bounds.of_points(points))
}

fn Section.length(self) -> Nanometers {
  match self {
    :narrow(section) => section.length()
    :wide(section) => section.length
  }
}

fn Section.byte_size(self) -> Size {
  match self {
    :narrow(_) => section_byte_size
    :wide(section) => section_byte_size + section.byte_size()
  }
}

pub fn Route.byte_size(self) -> Size {
  @sections.sum(Section.byte_size) + @tape.byte_size() + @tree.byte_size() + @mileposts.byte_size()
}

pub inline fn Route.narrow_section(self, index: Size) -> read Narrow {
  :narrow(section) = @sections[index] else panic("a wide section was taken for a narrow one")
  section
}

// Returns the step that leaves the point with this index.
pub simd fn Route.step(self, index: Size) -> Step {
  simd512.enable()
  match @sections[index / steps_per_section] {
    :narrow(section) => section.step(@tape, index % steps_per_section)
    :wide(section) => section.step(index % steps_per_section)
  }
}

pub simd fn Route.point(self, index: Size) -> Point {
  require index < @point_count

  simd512.enable()
  match @sections[index / steps_per_section] {
    :narrow(section) => section.point(@tape, index % steps_per_section)
    :wide(section) => section.point(index % steps_per_section)
  }
}

pub simd fn Route.distance_of(self, index: Size) -> Nanometers {
  require index < @point_count

  hint.no_inline()
  simd512.enable()
  match @sections[index / steps_per_section] {
    :narrow(section) => section.distance_of(@tape, index % steps_per_section)
    :wide(section) => section.distance_of(index % steps_per_section)
  }
}

// Returns none in a wide section.
pub inline fn Route.estimate_distance(self, index: Size) -> Estimate? {
  :narrow(section) = @sections[index / steps_per_section] else return none
  section.estimate_distance(@tape, index % steps_per_section)
}

pub inline fn Route.position_at(self, recorded: Nanometers) -> Point {
  require recorded <= @length

  row = @mileposts.guess(recorded)
  if @sections.get(row / rows_per_section) is some(:narrow(section))
      and section.quick_position(@tape, row % rows_per_section, recorded) is some(spot) {
    return spot
  }

  @search_for_position(recorded)
}

simd fn Route.search_for_position(self, recorded: Nanometers) -> Point {
  hint.no_inline()
  simd512.enable()
  step = match @sections[@tree.section_at(recorded)] {
    :narrow(section) => section.step_reaching(@tape, recorded)
    :wide(section) => section.step_reaching(recorded)
  }

  step.position_at(recorded)
}
