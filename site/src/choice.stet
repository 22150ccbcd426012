// How a worm picks where to go next.
import ./climate { Climate }
import ./grid { Spot, steps_between }
import ./noise
import ./survey { Survey }

// Worms aren't perfect judges. One may misjudge a pocket by up to this much comfort, out of 1000.
const whim = 40

// A worm picks nearly the best pocket within reach, and no meal is so tempting that it would go
// into harm for it, or stay there with a way out. The 40 is README.md's, and is written out so that
// a larger `whim` breaks the proof.
pub spec fn is_good_choice(survey: Survey, here: Spot, chosen: Spot) -> Bool {
  picked = survey.climate(chosen)
  survey.span.has(chosen) and steps_between(here, chosen) <= 1 and every other: Spot {
    if survey.span.has(other) and steps_between(here, other) <= 1 {
      survey.climate(other).comfort() <= picked.comfort() + 40
        and if survey.climate(other).is_safe() { picked.is_safe() }
    }
  }
}

// The pocket that a worm at `here` likes best, out of its own and the ones next to it.
pub fn choose(survey: Survey, here: Spot, seed: Int) -> Spot {
  require survey.span.has(here)
  claim is_good_choice(survey, here, result)

  var best = here, best_score = judge(survey.climate(here), seed, 0)
  neighbors = survey.span.neighbors(here)
  for index, other in neighbors {
    invariant best_score <= survey.climate(best).comfort() + whim
    invariant every seen in neighbors[..index] { survey.climate(seen).comfort() <= best_score }

    score = judge(survey.climate(other), seed, index + 1)
    if score > best_score { (best, best_score) = (other, score) }
  }

  best
}

fn judge(climate: Climate, seed: Int, salt: Int) -> Int {
  claim climate.comfort() <= result <= climate.comfort() + whim

  climate.comfort() + noise.roll(seed, salt, whim + 1)
}
