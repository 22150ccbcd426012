// The pail, where cooked scraps wait to be served or thrown out, and the caddy that's filled from
// it.
import json { Json }
import ./dinner { Handful, most_handfuls }
import ./kinds { Kind }

pub const capacity = 20

pub fn of_kind(handfuls: [Handful], kind: Kind) -> Size {
  handfuls.count(item => item.kind == kind)
}

// The caddy only names kinds. Its handfuls are still `waiting` until they're served.
pub type Pail {
  // These are oldest first, and within a dinner in the order of the kitchen's list.
  pub readonly waiting: List<Handful> = [],
  pub readonly thrown_out: List<Handful> = [],
  pub readonly caddy: List<Kind> = [],
}
  claim @waiting.size <= capacity and @caddy.size <= most_handfuls
  claim every kind in Kind.all {
    @caddy.count(other => other == kind) <= of_kind(@waiting, kind)
  }

pub Pail is Json

pub fn Pail.new() -> Pail { Pail {} }

fn Pail.in_caddy(self, kind: Kind) -> Size { @caddy.count(other => other == kind) }

pub fn Pail.can_pick(self, kind: Kind) -> Bool {
  @caddy.size < most_handfuls and @in_caddy(kind) < of_kind(@waiting, kind)
}

// Puts a handful in the caddy, if the pail has one to spare and the caddy has room.
pub fn Pail.pick(edit self, kind: Kind) {
  if @can_pick(kind) { @caddy.push(kind) }
}

pub fn Pail.put_back(edit self, kind: Kind) {
  if @caddy.find(kind) is some(index) { _ = @caddy.remove(index) }
}

// What would be thrown out if these were added.
pub fn Pail.overflow(self, cooked: [Handful]) -> List<Handful> {
  all = @waiting + cooked
  all[..max(0, all.size - capacity)]
}

pub fn Pail.add(edit self, cooked: [Handful]) {
  lost = @overflow(cooked)
  waiting: List<Handful> = (@waiting + cooked)[lost.size..]
  var caddy = List<Kind>()
  for kind in @caddy {
    if caddy.count(other => other == kind) < of_kind(waiting, kind) { caddy.push(kind) }
  }

  self = Pail { waiting, thrown_out: @thrown_out + lost, caddy }
}

// Empties the caddy, and returns its handfuls, which are the oldest of each kind.
pub fn Pail.take_caddy(edit self) -> List<Handful> {
  var taken = List<Handful>(), waiting = List<Handful>()
  for item in @waiting {
    if of_kind(taken, item.kind) < @in_caddy(item.kind) {
      taken.push(item)
    } else {
      waiting.push(item)
    }
  }

  self = Pail { waiting, thrown_out: @thrown_out, caddy: [] }
  taken
}
