// What the compost is for. A tomato plant grows with each jar, and fruits when it has had enough.
import ./harvest { Harvest }
import ./menu
import ./scrap { Mass, gram, nearest_gram }
import ./words

pub const tomato_needs = 3000 * gram

// The grams that a player would count, reading the stickers along the sill.
spec fn on_stickers(jars: [Harvest]) -> Int { jars.sum(jar => nearest_gram(jar.compost())) }

pub fn compost_in(jars: [Harvest]) -> Mass {
  claim result == on_stickers(jars) * 1000

  jars.sum(jar => nearest_gram(jar.compost())) * gram
}

// The jars that it took to ripen the tomatoes, if they're ripe. Later jars don't change the score.
pub fn winning_jars(jars: [Harvest]) -> [Harvest]? {
  claim match result {
    none => on_stickers(jars) < 3000
    some(won) =>
      won == jars[..won.size] and on_stickers(won[..won.size - 1]) < 3000 <= on_stickers(won)
  }

  for count in 1..=jars.size {
    if compost_in(jars[..count]) >= tomato_needs { return jars[..count] }
  }

  none
}

// Free play has no `thrown_out`.
pub fn victory(jars: [Harvest], thrown_out: Mass? = none) -> Text {
  days = jars[jars.size - 1].day - menu.opening_day
  stars = jars.sum(jar => jar.stars())
  lost = words.residents(jars.sum(jar => jar.worms), jars.sum(jar => jar.cocoons))
  waste = thrown_out.map(mass => " You threw out {words.grams(mass)} of scraps.") else ""
  "The tomatoes are ripe! It took {days} days, you won {stars} of {3 * jars.size} stars, and {lost} went out with the compost.{waste}"
}

fn jar_of(grams: Size) -> Harvest {
  Harvest {
    day: 0,
    worms: 0,
    cocoons: 0,
    unfinished: 0,
    shares: [harvest.Share { meal: 0, compost: grams * gram }],
  }
}

expect winning_jars([jar_of(2000), jar_of(999)]) is none
expect winning_jars([jar_of(2000), jar_of(1000), jar_of(5)])?.size == 2

test "the score adds up the jars, and counts days from when the player took over" {
  first = Harvest { ..jar_of(2000), day: 40, worms: 2, cocoons: 1 }
  second = Harvest { ..jar_of(1000), day: menu.opening().day() + 50, worms: 3 }
  expect victory([first, second])
    == "The tomatoes are ripe! It took 50 days, you won 3 of 6 stars, and 5 worms and 1 cocoon went out with the compost."
}
