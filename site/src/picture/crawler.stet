// A worm's body in the picture. The rules put a worm in a pocket, and its body crawls after it.
import math { pi, tau }
import ../grid { Spot }
import ../noise { fraction }
import ../resident { Resident, full_grown }
import ./strata { Point, Strata, glass_left, glass_right, ground, rail }

const joints = 13
const burrow_length = 22

// `body` starts at the head, and `burrow` at its oldest end. `spot` is the pocket that it was last
// making for, and `anchor` is where that pocket was then.
pub data Crawler {
  body: List<Point>,
  burrow: List<Point> = [],
  heading: F64,
  traveled: F64 = 0.0,
  spot: Spot,
  anchor: Point,
}

// From about 0.4 for a hatchling, to 1 for an adult.
pub fn stature(worm: Resident) -> F64 { 0.35 + 0.65 * (F64(worm.mass) / F64(full_grown)).sqrt() }

fn joint_length(worm: Resident) -> F64 { 3.5 * stature(worm) }

// Each resident has a favorite place in any pocket. A worm picks another at each `turn`.
pub fn place_of(resident: Resident, strata: Strata, turn: Int = 0) -> Point {
  across = 0.1 + 0.8 * fraction(resident.id, 2 * turn)
  strata.point(resident.spot, across: across, up: 0.22 + 0.56 * fraction(resident.id, 2 * turn + 1))
}

// A worm lying in a loose wave.
pub fn Crawler.new(worm: Resident, strata: Strata) -> Crawler {
  head = place_of(worm, strata)
  behind = if head.x < strata.point(worm.spot).x { 1.0 } else { -1.0 }
  phase = tau * fraction(worm.id, -1)
  body = List.filled_by(joints, joint => Point {
    x: head.x + behind * 0.85 * joint_length(worm) * F64(joint),
    y: head.y + joint_length(worm) * ((phase + F64(joint) * 0.8).sin() - phase.sin()) * 0.9,
  })

  Crawler {
    body,
    heading: if behind > 0.0 { pi } else { 0.0 },
    spot: worm.spot,
    anchor: strata.point(worm.spot),
  }
}

// Moves on by some `seconds`. `clock` is the time in seconds since any fixed moment.
pub fn Crawler.crawl(edit self, worm: Resident, strata: Strata, clock: F64, seconds: F64) {
  @settle(worm, strata)
  own_clock = clock + 40.0 * fraction(worm.id, -2)
  goal = place_of(worm, strata, turn: (own_clock / 3.0).to_int_clamped(0, 1_000_000_000))
  head = @body[0]

  // It dawdles near its goal, and hurries when the rules have left it far behind.
  distance = (goal.x - head.x).hypot(goal.y - head.y)
  speed = 7.0 + 0.35 * distance + 3.0 * max(0.0, distance - 38.0)
  turn = ((goal.y - head.y).atan2(goal.x - head.x) - @heading + pi).floor_mod(tau) - pi
  @heading += turn * min(1.0, seconds * speed / 17.0)
  @traveled += speed * seconds
  angle = @heading + 0.8 * (@traveled / 5.0).sin()
  x = (head.x + angle.cos() * speed * seconds).clamp(glass_left + 3.0, glass_right - 3.0)
  y = max(strata.surface().y_at(x) + 2.0, head.y + angle.sin() * speed * seconds)
  @body[0] = Point { x, y: min(y, ground - rail - 3.0) }
  @follow_head(joint_length(worm))
  @extend_burrow()
}

// When a layer sinks or a tray drops, the worms in it go along.
fn Crawler.settle(edit self, worm: Resident, strata: Strata) {
  if worm.spot == @spot {
    sunk = strata.point(@spot).y - @anchor.y
    for edit point in @body { point.y += sunk }
    for edit point in @burrow { point.y += sunk }
  }

  @spot = worm.spot
  @anchor = strata.point(worm.spot)
}

fn Crawler.follow_head(edit self, length: F64) {
  for joint in 1..@body.size {
    (ahead, here) = (@body[joint - 1], @body[joint])
    gap = (here.x - ahead.x).hypot(here.y - ahead.y)
    if gap > length {
      @body[joint] = Point {
        x: ahead.x + (here.x - ahead.x) * length / gap,
        y: ahead.y + (here.y - ahead.y) * length / gap,
      }
    }
  }
}

fn Crawler.extend_burrow(edit self) {
  tail = @body[@body.size - 1]
  if @burrow.last() is some(last) and (tail.x - last.x).hypot(tail.y - last.y) < 5.0 { return }
  @burrow.push(tail)
  if @burrow.size > burrow_length { _ = @burrow.remove(0) }
}
