part of route

spec fn Section.points(self) -> [Point] {
  match self {
    :narrow(section) => section.points
    :wide(section) => section.points
  }
}

spec fn Section.start(self) -> Int {
  match self {
    :narrow(section) => section.start
    :wide(section) => section.start()
  }
}

spec fn Section.is_on(self, tape: Tape) -> Bool {
  opaque

  match self {
    :narrow(section) => section.is_on(tape)
    :wide(_) => true
  }
}

// Whether this section has the points that belong at an index, and can read them from a tape.
spec fn Section.is_packed(self, points: [Point], index: Int, tape: Tape) -> Bool {
  @points() == run_of(points, index * steps_per_section, steps_per_section) and @is_on(tape)
}

spec fn has_box(summary: Summary, points: [Point], index: Int) -> Bool {
  summary.bounds.encloses(run_of(points, index * steps_per_section, steps_per_section))
}

spec fn Part.has(self, section: Section, summary: Summary, points: [Point], index: Int) -> Bool {
  @is_too_long or (section.is_packed(points, index, @tape) and has_box(summary, points, index))
}

proof fn stays_on_tape(section: Section, tape: Tape, longer: Tape) {
  require section.is_on(tape), longer.has_copy(tape, 0)

  claim section.is_on(longer)

  if section is :narrow(packed) { narrow.stays_on_tape(packed, tape, longer) }
}

proof fn run_is_no_longer(points: [Point], first: Int) {
  spec run = run_of(points, first, steps_per_section)

  require 0 <= first < points.size

  claim if is_too_long(run) { is_too_long(points) }

  run_agrees(points, first, steps_per_section, run.size - 1)
}
