import ./dinner { Dinner }
import ./grid { Column }
import ./helpers { free_play, melons, pass_ticks, recipe_for, serve, with_bad_pocket }
import ./home as homes { Home }
import ./menu { Recipe }

type Step = wait | serve(Recipe, Column) | cure(Column) | harvest

// Its top layer has several airless pockets.
const start = with_bad_pocket(free_play(), melons(16), 1)

// Returns what the step was, if it could be taken and wasn't a wait.
fn play(edit kept: Home, step: Step) -> Deed? {
  match step {
    :wait => pass_ticks(edit kept, 6)
    :serve(recipe, middle) if kept.bin.refusal(1) is none => {
      kept.serve(menu.dinners[recipe], middle)
      return :serving
    }
    :cure(column) => if kept.tuck_in(:paper, Spot { layer: 6, column }) { return :cure }
    :harvest if kept.bin.can_harvest() => {
      kept.harvest()
      return :harvest
    }
    else => {}
  }

  none
}

test "a move is found in every bin that comes after it, and in none before" (steps: [Step]) {
  set_time_limit(120s)
  var kept = copy start, receipts = List<Receipt>()
  for step in steps {
    before = copy kept.bin
    deed = play(edit kept, step)
    made = between(before, kept.bin)
    expect made?.deed == deed
    if made is some(receipt) {
      expect not receipt.is_in(before)
      receipts.push(receipt)
    }

    expect receipts.all(receipt => receipt.is_in(kept.bin))
  }
}

test "a move isn't mistaken for another that's like it" {
  (roast, soup) = (recipe_for(menu.roast), recipe_for(menu.soup))
  steps: List<Step> = [
    :serve(roast, 2),
    :serve(roast, 6),
    :serve(soup, 2),
    :cure(0),
    :cure(1),
    :harvest,
  ]
  for ours in steps {
    var here = copy start
    _ = play(edit here, ours)
    made = between(start.bin, here.bin) else panic("the move was refused")
    for theirs in steps {
      var elsewhere = copy start
      _ = play(edit elsewhere, theirs)
      expect made.is_in(elsewhere.bin) == (theirs == ours)
    }
  }
}

test "the same scraps under another name are another dinner" {
  var here = copy start, elsewhere = copy start
  here.serve(Dinner { ..menu.roast, name: "Birthday supper" }, 2)
  elsewhere.serve(menu.roast, 2)
  expect between(start.bin, here.bin)?.is_in(elsewhere.bin) == false
}

test "receipts are counted by their kind" {
  deeds: List<Deed> = [:cure, :serving, :cure]
  expect counted(deeds.map(deed => Receipt { deed, scraps: [], jars: [] }))
    == "1 serving and 2 cures"
}
