// The pail, where cooked scraps wait to be served or thrown out, and the caddy that's filled from
// it.
import json { Json }
import ./dinner { Handful, comes_by, count_in, has_room, is_oldest_first }
import ./kinds { Kind }

pub const capacity = 20

pub fn of_kind(handfuls: [Handful], kind: Kind) -> Size {
  handfuls.count(item => item.kind == kind)
}

// The caddy only names kinds. Its handfuls are still `waiting` until they're served.
pub type Pail {
  pub readonly waiting: List<Handful> = [],
  pub readonly thrown_out: List<Handful> = [],
  pub readonly caddy: List<Kind> = [],
}
  claim @waiting.size <= 20 and @caddy.size <= 16
  // allow(slow-guard): there are at most 20.
  claim is_oldest_first(@waiting)
  claim every kind in Kind.all {
    @caddy.count(other => other == kind) <= of_kind(@waiting, kind)
  }

pub Pail is Json

pub fn Pail.new() -> Pail { Pail {} }

fn Pail.in_caddy(self, kind: Kind) -> Size { @caddy.count(other => other == kind) }

pub fn Pail.can_pick(self, kind: Kind) -> Bool {
  has_room(@caddy) and @in_caddy(kind) < of_kind(@waiting, kind)
}

// Puts a handful in the caddy, if the pail has one to spare and the caddy has room.
pub fn Pail.pick(edit self, kind: Kind) {
  spec has_spare =
    old @caddy.count(other => other == kind) < old @waiting.count(item => item.kind == kind)
  claim @caddy == if has_spare and old @caddy.size < 16 { old @caddy + [kind] } else { old @caddy }
  claim @waiting == old @waiting and @thrown_out == old @thrown_out

  if @can_pick(kind) { @caddy.push(kind) }
}

pub fn Pail.put_back(edit self, kind: Kind) {
  claim every other: Kind {
    @in_caddy(other) == max(0, old @in_caddy(other) - if other == kind { 1 } else { 0 })
  }

  claim @waiting == old @waiting and @thrown_out == old @thrown_out

  dinner.put_back(edit @caddy, kind)
}

// What would be thrown out if these were added.
pub fn Pail.overflow(self, cooked: [Handful]) -> List<Handful> {
  all = @waiting + cooked
  all[..max(0, all.size - capacity)]
}

pub fn Pail.add(edit self, cooked: [Handful]) {
  proved require is_oldest_first(@waiting + cooked)

  // Nothing goes until the pail is full, and then the oldest go, for good.
  claim @thrown_out + @waiting == old @thrown_out + old @waiting + cooked
  claim every meal: Size, kind: Kind {
    count_in(@thrown_out, meal, kind) + count_in(@waiting, meal, kind)
      == count_in(old @thrown_out, meal, kind)
        + count_in(old @waiting, meal, kind)
        + count_in(cooked, meal, kind)
  }

  claim @waiting.size == min(20, old @waiting.size + cooked.size)
  claim @thrown_out == old @thrown_out + old @overflow(cooked)
  claim every kind: Kind {
    @in_caddy(kind) == min(old @in_caddy(kind), of_kind(@waiting, kind))
  }

  lost = @overflow(cooked)
  waiting: List<Handful> = (@waiting + cooked)[lost.size..]
  var caddy = List<Kind>()
  for index, kind in @caddy {
    invariant caddy.size <= index and every sort: Kind {
      caddy.count(other => other == sort)
        == min(@caddy[..index].count(other => other == sort), of_kind(waiting, sort))
    }

    if caddy.count(other => other == kind) < of_kind(waiting, kind) { caddy.push(kind) }
  }

  self = Pail { waiting, thrown_out: @thrown_out + lost, caddy }
}

// Takes out the oldest handful of a kind, even if the caddy was counting on it.
pub fn Pail.take_oldest(edit self, kind: Kind) -> Handful {
  require of_kind(@waiting, kind) > 0
  claim result.kind == kind and (old @waiting).has(result)
  claim every item in old @waiting { item.kind != kind or result.meal <= item.meal }
  claim @waiting.size == old @waiting.size - 1 and @thrown_out == old @thrown_out
  claim every item in @waiting { (old @waiting).has(item) }
  claim every meal: Size, other: Kind {
    count_in(@waiting, meal, other)
      == count_in(old @waiting, meal, other)
        - if meal == result.meal and other == kind { 1 } else { 0 }
  }

  claim every other: Kind {
    @in_caddy(other) == min(old @in_caddy(other), of_kind(@waiting, other))
  }

  if @in_caddy(kind) == of_kind(@waiting, kind) { @put_back(kind) }
  oldest = @waiting.find_where(item => item.kind == kind) else panic("the pail has none")
  @waiting.remove(oldest)
}

// Empties the caddy, and returns its handfuls, which are the oldest of each kind.
pub fn Pail.take_caddy(edit self) -> List<Handful> {
  claim @caddy.is_empty() and @thrown_out == old @thrown_out
  claim result.size == old @caddy.size
  claim every kind: Kind {
    of_kind(result, kind) == old @in_caddy(kind)
      and of_kind(@waiting, kind) == old of_kind(@waiting, kind) - old @in_caddy(kind)
  }

  claim every meal: Size, kind: Kind {
    count_in(result, meal, kind) + count_in(@waiting, meal, kind)
      == count_in(old @waiting, meal, kind)
  }

  claim every item in result + @waiting { (old @waiting).has(item) }
  claim every taken in result {
    every left in @waiting { taken.kind != left.kind or taken.meal <= left.meal }
  }

  var wanted = copy @caddy, taken = List<Handful>(), waiting = List<Handful>()
  for index, item in @waiting {
    invariant taken.size + wanted.size == @caddy.size and taken.size + waiting.size == index
    invariant every kind: Kind {
      unfilled = wanted.count(other => other == kind)
      of_kind(taken, kind) + unfilled == @in_caddy(kind)
        and unfilled <= of_kind(@waiting[index..], kind)
        and of_kind(taken, kind) + of_kind(waiting, kind) == of_kind(@waiting[..index], kind)
    }

    invariant every meal: Size, kind: Kind {
      count_in(taken, meal, kind) + count_in(waiting, meal, kind)
        == count_in(@waiting[..index], meal, kind)
    }

    invariant every chosen in taken { @waiting[..index].has(chosen) }
    invariant every left in waiting { @waiting[..index].has(left) and not wanted.has(left.kind) }
    invariant every chosen in taken {
      every left in waiting { chosen.kind != left.kind or chosen.meal <= left.meal }
    }

    if wanted.find(item.kind) is some(at) {
      _ = wanted.remove(at)
      taken.push(item)
    } else {
      waiting.push(item)
    }
  }

  prove wanted.is_empty() or wanted.count(other => other == wanted[0]) > 0
  self = Pail { waiting, thrown_out: @thrown_out, caddy: [] }
  taken
}
