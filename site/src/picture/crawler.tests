import ../menu

test "a body catches up with its worm within two seconds, and then stays by it" {
  strata = Strata(menu.opening().survey())
  start = Resident { id: each(0..20), spot: Spot { layer: 1, column: 1 }, mass: 500, stage: :worm }
  moved = Resident { ..start, spot: Spot { layer: 4, column: 6 } }
  var crawler = Crawler(start, strata)
  for frame in 0..600 {
    crawler.crawl(moved, strata, F64(frame) / 30.0, 1.0 / 30.0)
    (head, middle) = (crawler.body[0], strata.point(moved.spot))
    if frame >= 60 { expect (head.x - middle.x).hypot(head.y - middle.y) < 60.0 }
  }
}
