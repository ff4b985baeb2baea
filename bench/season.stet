// Times a season of marathons: each is packed, surveyed, and then asked for markers, points and
// passes. The digest of the answers goes to standard output, and the times to standard error.
//
//   stet build bench/season.stet -o tmp/season && tmp/season [COURSES [POINTS [SPACING_MM]]]

import course { Course, Landmark, Point }
import io
import random
import ./streets

const checkpoint_count = 50
const scattered_count = 20_000
const landmark_count = 10_000

table Phase | title: Str {
  pack      | "packing"
  survey    | "checkpoints"
  meters    | "a marker each meter"
  markers   | "scattered markers"
  points    | "points and stretches"
  landmarks | "passes"
}

// How long each phase took on each course.
type Timings { times: Map<Phase, List<Duration>> = Map() }

type Digest { value: Int = 0 }

fn main() {
  numbers = Env.args().map(arg => arg.to_int() else panic("the arguments are numbers"))
  course_count = numbers.get(0) else 100
  var timings = Timings {}, digest = Digest {}, bytes = 0, point_count = 0
  for seed in 0..course_count {
    var rng = random.new(seed)
    points = streets.recording(numbers.get(1) else 400_000, F64(numbers.get(2) else 100), edit rng)
    bytes += measure(points, edit rng, edit timings, edit digest)
    point_count += points.size
  }

  Console.print("digest {digest.value.hex(16)}")
  timings.report()
  io.print_error(
    "{bytes / course_count} bytes, or {(F64(8 * bytes) / F64(point_count)).to_fixed(2)} bits a point"
  )
}

// Runs the load on one course, and returns the course's size in bytes.
fn measure(
  points: [Point],
  edit rng: random.Rng,
  edit timings: Timings,
  edit digest: Digest,
) -> Size {
  start = Clock.monotonic()
  var race = Course(points)
  timings.add(:pack, start)

  var sites = List.filled_by(checkpoint_count, n => {
    index = (2 * n + 1) * points.size / (2 * checkpoint_count)
    (n, index, (race.distance_of(index) else panic("no point")) * 1001 / 1000)
  })

  rng.shuffle(edit sites)
  timings.time(:survey, () => {
    for (n, index, official) in sites {
      if n % 2 == 0 {
        race.add_checkpoint(index, official)
      } else {
        survey(edit race, points[index], official)
      }
    }
  })

  timings.time(:meters, () => {
    for marker in 0..=race.length() by 1000 { digest.add_point(race.position_at(marker)) }
  })

  markers = List.filled_by(scattered_count, _ => rng.between(0, race.length()))
  timings.time(:markers, () => {
    for marker in markers { digest.add_point(race.position_at(marker)) }
  })

  indexes = List.filled_by(scattered_count, _ => rng.below(points.size))
  timings.time(:points, () => {
    var previous = 0
    for index in indexes {
      digest.add_point(race.point(index))
      digest.add(race.distance_of(index) else panic("no point"))
      digest.add(race.length_between(previous, index) else panic("no point"))
      previous = index
    }
  })

  landmarks = List.filled_by(landmark_count, _ => any_landmark(points, edit rng))
  timings.time(:landmarks, () => {
    for landmark in landmarks {
      for pass in race.passes(landmark) {
        digest.add(pass.distance + pass.gap)
        digest.add_point(pass.position)
      }
    }
  })

  race.byte_size()
}

// Makes a checkpoint of the pass of a survey nail that's nearest to its official distance.
fn survey(edit race: Course, beside: Point, official: Int) {
  nail = Landmark { position: Point { x: beside.x + 900, y: beside.y - 700 }, radius: 5000 }
  nearest = race.passes(nail).find_min_by(pass => (pass.distance - official).abs())
  race.add_checkpoint_at_pass(nail, nearest else panic("a nail isn't passed"), official)
}

// Most landmarks are beside the road, and the rest are likely to be out of reach.
fn any_landmark(points: [Point], edit rng: random.Rng) -> Landmark {
  (beside, radius) = (points[rng.below(points.size)], rng.between(5000, 50_000))
  spread = if rng.chance(0.85) { radius * 7 / 10 } else { 1_000_000 }
  x = beside.x + rng.between(-spread, spread)
  Landmark { position: Point { x, y: beside.y + rng.between(-spread, spread) }, radius }
}

fn Digest.add(edit self, number: Int) { @value = @value *% 31 +% number }

fn Digest.add_point(edit self, point: Point?) {
  Point { x, y } = point else panic("no point")
  @add(3 * x + y)
}

fn Timings.time<E>(edit self, phase: Phase, work: fn() fails E) fails E {
  start = Clock.monotonic()
  work()
  @add(phase, start)
}

fn Timings.add(edit self, phase: Phase, start: MonotonicTime) {
  @times.get_or_insert(phase, []).push(Clock.monotonic() - start)
}

fn Timings.report(self) {
  io.print_error("microseconds a course   median    best")
  var median_total = 0, best_total = 0
  for phase, times in @times {
    micros = times.map(time => time.micros()).sorted()
    report_row(phase.title, micros[micros.size / 2], micros[0])
    median_total += micros[micros.size / 2]
    best_total += micros[0]
  }

  report_row("in all", median_total, best_total)
}

fn report_row(title: Str, median: Int, best: Int) {
  io.print_error("{title.pad_end(22)}{"{median}".pad_start(8)}{"{best}".pad_start(8)}")
}
