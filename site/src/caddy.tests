import ./helpers { free_play, new_house }
import ./menu

const draft = Dinner { name: " Brunch ", caddy: [:melon, :citrus, :melon] }

test "in free play the caddy is the draft, which is served as a new dinner under its name" {
  kept = free_play()
  filled = Caddy(kept.house, draft)
  expect filled.count(:melon) == 2 and filled.mass() == 150_000 and filled.on_offer == Kind.all
  fed = filled.served_into(kept, 2).bin
  expect fed.meals.last()?.name == "Brunch" and fed.fate_of(fed.meals.size - 1).total() == 198_000
}

test "in a house the caddy has only what was picked from the pail, and makes no new dinner" {
  var kept = new_house(menu.roast)
  kept.pick(:bread)
  filled = Caddy(kept.house, draft)
  expect filled.handfuls == [:bread] and filled.on_offer == [:peelings, :greens, :coffee]
  fed = filled.served_into(kept, 2).bin
  expect fed.meals == kept.bin.meals and fed.fate_of(fed.meals.size - 1).total() == 98_000
}
