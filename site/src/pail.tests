fn some_of(count: Size, kind: Kind, meal: Size) -> List<Handful> {
  List.filled(count, Handful { meal, kind })
}

fn pail_of(handfuls: [Handful]) -> Pail {
  var pail = Pail()
  pail.add(handfuls)
  pail
}

test "twenty handfuls fit, and each one more pushes out the oldest" {
  var pail = pail_of(some_of(1, :peelings, 0) + some_of(7, :melon, 0))
  pail.add(some_of(12, :greens, 1))
  expect pail.waiting.size == 20 and pail.thrown_out == []
  pail.add(some_of(2, :paper, 2))
  expect pail.thrown_out == some_of(1, :peelings, 0) + some_of(1, :melon, 0)
  expect pail.waiting == some_of(6, :melon, 0) + some_of(12, :greens, 1) + some_of(2, :paper, 2)
}

test "the caddy takes only what the pail has, and sixteen handfuls at most" {
  var pail = pail_of(some_of(3, :greens, 0) + some_of(17, :paper, 0))
  for kind in List.filled(4, Kind.greens) + [Kind.melon] + List.filled(17, Kind.paper) {
    pail.pick(kind)
  }

  expect pail.caddy == List.filled(3, Kind.greens) + List.filled(13, Kind.paper)
  expect pail.waiting.size == 20
  pail.put_back(:melon)
  pail.put_back(:greens)
  expect pail.in_caddy(:greens) == 2 and pail.can_pick(:paper)
}

test "a serving has the oldest of each kind, and leaves the caddy empty" {
  var pail = pail_of(some_of(2, :peelings, 0) + some_of(1, :greens, 0))
  pail.add(some_of(2, :peelings, 1) + some_of(1, :bread, 1))
  for kind in [Kind.bread, :peelings, :peelings, :peelings] { pail.pick(kind) }
  expect pail.take_caddy()
    == some_of(2, :peelings, 0) + some_of(1, :peelings, 1) + some_of(1, :bread, 1)
  expect pail.waiting == some_of(1, :greens, 0) + some_of(1, :peelings, 1) and pail.caddy == []
}

test "an overflow shrinks the caddy to what's left, counting the new dinner, and for good" {
  var pail = pail_of(some_of(6, :peelings, 0) + some_of(14, :paper, 0))
  for _ in 0..6 { pail.pick(:peelings) }
  pail.pick(:paper)
  pail.add(some_of(1, :peelings, 1) + some_of(4, :greens, 1))
  expect pail.caddy == [:peelings, :peelings, :paper]
  pail.add(some_of(3, :peelings, 2))
  expect pail.caddy == [:peelings, :peelings, :paper]
}

test "a cure is the oldest of its kind, and comes out of the caddy only if there's none to spare" {
  var pail = pail_of(some_of(1, :greens, 0) + some_of(1, :paper, 0) + some_of(2, :paper, 1))
  for kind in [Kind.paper, :greens, :paper] { pail.pick(kind) }
  expect pail.take_oldest(:paper) == Handful { meal: 0, kind: :paper }
    and pail.in_caddy(:paper) == 2
  expect pail.take_oldest(:paper) == Handful { meal: 1, kind: :paper }
  expect pail.caddy == [:greens, :paper]
  expect pail.waiting == some_of(1, :greens, 0) + some_of(1, :paper, 1) and pail.thrown_out == []
}
