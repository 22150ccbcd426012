// How well a house was kept, and the best that has been done from each first dinner.
import json { Json }
import ./harvest { Harvest }
import ./menu { Recipe }
import ./scrap { Mass }

pub data Score is Json { stars_missed: Size, thrown_out: Mass, days: Int }

// 2 Mar is the bin's day 29.
pub spec fn Score.is_for(self, jars: [Harvest]) -> Bool {
  @stars_missed == 3 * jars.size - jars.sum(jar => jar.stars())
    and @days == jars[jars.size - 1].day - 29
}

// `jars` ends with the winning one.
pub fn Score.new(jars: [Harvest], thrown_out: Mass) -> Score {
  claim result.is_for(jars) and result.thrown_out == thrown_out

  Score {
    stars_missed: jars.sum(jar => 3 - jar.stars()),
    thrown_out,
    days: jars[jars.size - 1].day - menu.opening_day,
  }
}

fn Score.beats(self, other: Score) -> Bool {
  claim result
    == if @stars_missed != other.stars_missed {
      @stars_missed < other.stars_missed
    } else if @thrown_out != other.thrown_out {
      @thrown_out < other.thrown_out
    } else {
      @days < other.days
    }

  (@stars_missed, @thrown_out, @days) < (other.stars_missed, other.thrown_out, other.days)
}

pub type Bests { pub readonly by_first: Map<Recipe, Score> = Map() }

pub Bests is Json

pub fn Bests.new() -> Bests { Bests {} }

pub fn Bests.enter(edit self, first: Recipe, score: Score) {
  claim @by_first.get(first) == match (old @by_first).get(first) {
    some(best) if not score.beats(best) => best
    else => score
  }

  claim every other: Recipe {
    other == first or @by_first.get(other) == (old @by_first).get(other)
  }

  if @by_first.get(first) is some(best) and not score.beats(best) { return }
  @by_first[first] = score
}

// The better of the two for each first dinner. In a tie it's this one's.
pub fn Bests.merged(self, other: Bests) -> Bests {
  // No best of either is lost, unless to one that's at least as good, and none is made up.
  claim every first: Recipe {
    kept = result.by_first.get(first)
    (ours, theirs) = (@by_first.get(first), other.by_first.get(first))
    (kept == ours or kept == theirs)
      and (if ours is some(best) { kept is some(score) and (score == best or score.beats(best)) })
      and (if theirs is some(best) { kept is some(score) and not best.beats(score) })
  }

  var all = copy self
  for first, score in other.by_first { all.enter(first, score) }
  all
}

test "stars count first, then what was thrown out, and then days" {
  var bests = Bests()
  for (stars_missed, grams, days, is_best) in [
    (1, 0, 60, true), (0, 400, 80, true), (0, 450, 70, false), (1, 0, 1, false),
    (0, 400, 81, false), (0, 400, 79, true), (0, 350, 200, true),
  ] {
    score = Score { stars_missed, thrown_out: grams * 1000, days }
    bests.enter(0, score)
    expect (bests.by_first.get(0) == score) == is_best and bests.by_first.size == 1
  }
}
