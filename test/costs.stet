// Measures what binding and blending cost in large cages, against what README.md says.

import cage { Binding, Cage, Point, Weighting }
import math { tau }
import random
import unix
import vectors { vec2 }

const megabyte = 1_000_000

// Roughness moves each corner outward at random, so that a point's weights come in no order.
fn round_cage(count: Size, roughness: F64 = 0.0) -> Cage {
  var rng = random.new(1)
  Cage(List.filled_by(count, i => {
    angle = tau * F64(i) / F64(count)
    vec2(angle.cos(), angle.sin()) * (100.0 + roughness * rng.float())
  }))
}

// Nearly all the corners are on the far wall of a slit, and so are hidden or have negative weights.
fn slit_cage() -> Cage {
  wall = List.filled_by(600, i => vec2(70.0, 100.0 - F64(i) / 4.0))
  near_side: List<Point> = [vec2(60.0, -50.0), vec2(60.0, 100.0), vec2(-100.0, 100.0)]
  Cage(wall + near_side + [vec2(-100.0, -100.0), vec2(100.0, -100.0), vec2(100.0, 100.0)])
}

fn grid() -> List<Point> {
  List.filled_by(5_000, i => vec2(F64(i % 100 - 50), F64(i / 100 - 25)))
}

fn check(is_right: Bool, rule: Str) {
  if not is_right { panic("it should hold that {rule}") }
}

fn peak_bytes() -> Int {
  :ok(_, _, peak) = Process.resource_usage() else panic("the system reports what's used")
  peak
}

// The untrimmed weights would take 800 MB. The peak never falls, so this has to be checked first.
fn check_trimmed_blends(round: Cage, points: [Point]) {
  for weighting in Weighting.all {
    for (limit, floor) in [(6, 0.0), (Int.max_value(), 0.01)] {
      binding = Binding(round, points, limit, 0.0, weighting, floor)
      for i, blended in binding.blend(round.corners.map(corner => corner.x)) {
        check(blended is some(x) and (x - points[i].x).abs() < 1e-11, "each point gets its own x")
      }
    }
  }

  Console.print("bind and blend trimmed points: {peak_bytes() / megabyte} MB")
  check(peak_bytes() < 100 * megabyte, "trimming saves memory, even while blending")
}

// Returns how far a new binding raises the peak. It's kept, so the next can't reuse its memory.
fn bytes_to_keep<E>(edit kept: List<Binding>, bind: fn() -> Binding fails E) -> Int fails E {
  before = peak_bytes()
  kept.push(bind())
  peak_bytes() - before
}

fn check_bytes_per_weight(what: Str, rest: Cage, points: [Point], edit kept: List<Binding>) {
  count = rest.corners.size
  for weighting in Weighting.all {
    for limit in [count / 4, count - 1, count] {
      for floor in [0.0, 0.003] {
        bytes = bytes_to_keep(edit kept, () => Binding(rest, points, limit, 0.0, weighting, floor))
        promised = 16 * kept[kept.size - 1].weights.sum(row => row.size)
        settings = "{what} by {weighting.name}, limit {limit}, floor {floor}"
        Console.print("{settings}: {bytes / megabyte} MB for {promised / megabyte} MB of weights")

        // The allocator rounds each row's size up, and gives each core some room to work in.
        check(bytes <= promised + promised / 4 + 8 * megabyte, "a weight takes about 16 bytes")
      }
    }
  }
}

fn check_weightings_take_the_same(round: Cage, points: [Point], edit kept: List<Binding>) {
  whole = bytes_to_keep(edit kept, () => Binding(round, points))
  by_sight = bytes_to_keep(edit kept, () => Binding(round, points, weighting: :line_of_sight))
  Console.print("whole outline: {whole / megabyte} MB, line of sight: {by_sight / megabyte} MB")
  check((by_sight - whole).abs() <= whole / 10, "the same weights take the same memory")
}

// Unlike the clock, this leaves out the time that goes to other programs.
fn cpu_micros() -> Int {
  :ok(user, system, _) = Process.resource_usage() else panic("the system reports what's used")
  user + system
}

fn micros_to_bind(rest: Cage, points: [Point], limit: Int, floor: F64) -> Int {
  start = cpu_micros()
  check(Binding(rest, points, limit, floor: floor).outside.is_empty(), "every point is bound")
  cpu_micros() - start
}

// Tries limits of every size, from just under the number of corners down to 1.
fn check_limits_are_quick(what: Str, rest: Cage, points: [Point]) {
  count = rest.corners.size
  for floor in [0.0, 1.0 / F64(count)] {
    unlimited = micros_to_bind(rest, points, Int.max_value(), floor)
    var slowest = 0, limit = count - 1
    while limit >= 1 {
      slowest = max(slowest, micros_to_bind(rest, points, limit, floor))
      limit /= 2
    }

    ratio = F64(slowest) / F64(unlimited)
    Console.print("{what}, floor {floor}: a limit takes up to {ratio.to_fixed(1)} times as long")
    check(ratio <= 10.0, "no limit makes binding more than ten times as slow")
  }
}

fn main() {
  (round, points) = (round_cage(10_000), grid())
  check_trimmed_blends(round, points)

  var kept = List<Binding>()
  check_bytes_per_weight("round", round_cage(280), points, edit kept)
  check_bytes_per_weight("slit", slit_cage(), points, edit kept)
  check_weightings_take_the_same(round, points, edit kept)
  kept.clear()

  check_limits_are_quick("round", round, points)
  check_limits_are_quick("jagged", round_cage(4_000, roughness: 0.1), points)
}
