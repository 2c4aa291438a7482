// Measures what binding and blending cost in a cage of 10,000 corners, against what README.md says.

import cage { Binding, Cage, Point, Weighting }
import math { tau }
import unix
import vectors { vec2 }

const megabyte = 1_000_000

fn round_cage() -> Cage {
  Cage(List.filled_by(10_000, i => {
    angle = tau * F64(i) / 10_000.0
    vec2(angle.cos(), angle.sin()) * 100.0
  }))
}

fn grid() -> List<Point> {
  List.filled_by(5_000, i => vec2(F64(i % 100 - 50), F64(i / 100 - 25)))
}

fn check(is_right: Bool, rule: Str) {
  if not is_right { panic("it should hold that {rule}") }
}

fn peak_bytes() -> Int {
  :ok(_, _, peak) = Process.resource_usage() else panic("the system reports what's used")
  peak
}

// The untrimmed weights would take 800 MB. The peak never falls, so this has to be checked first.
fn check_trimmed_blends(round: Cage, points: [Point]) {
  for weighting in Weighting.all {
    for (limit, floor) in [(6, 0.0), (Int.max_value(), 0.01)] {
      binding = Binding(round, points, limit, 0.0, weighting, floor)
      for i, blended in binding.blend(round.corners.map(corner => corner.x)) {
        check(blended is some(x) and (x - points[i].x).abs() < 1e-11, "each point gets its own x")
      }
    }
  }

  Console.print("bind and blend trimmed points: {peak_bytes() / megabyte} MB")
  check(peak_bytes() < 100 * megabyte, "trimming saves memory, even while blending")
}

// Returns how far a new binding raises the peak. It's kept, so the next can't reuse its memory.
fn bytes_to_keep<E>(edit kept: List<Binding>, bind: fn() -> Binding fails E) -> Int fails E {
  before = peak_bytes()
  kept.push(bind())
  peak_bytes() - before
}

fn check_weightings_take_the_same(round: Cage, points: [Point], edit kept: List<Binding>) {
  whole = bytes_to_keep(edit kept, () => Binding(round, points))
  by_sight = bytes_to_keep(edit kept, () => Binding(round, points, weighting: :line_of_sight))
  Console.print("whole outline: {whole / megabyte} MB, line of sight: {by_sight / megabyte} MB")
  check((by_sight - whole).abs() <= whole / 10, "the same weights take the same memory")
}

fn main() {
  (round, points) = (round_cage(), grid())
  check_trimmed_blends(round, points)

  var kept = List<Binding>()
  check_weightings_take_the_same(round, points, edit kept)
}
