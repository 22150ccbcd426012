// The button that tucks a cure into a bad pocket.
import ./climate { Cure }
import ./dinner { handful }
import ./game
import ./grid { Spot }
import ./words

pub view TuckIn(cure: Cure, spot: Spot) {
  live is_to_hand = game.home.has_to_hand(cure)

  <p class="cure">
    <button disabled={not @is_to_hand} on.click={game.tuck_in(cure, spot)}>
      "Tuck in {cure.kind.name}"
    </button>
    " "
    <small>
      if not @is_to_hand {
        "The pail has no {cure.kind.name}."
      } else if game.house is none {
        "Adds {words.grams(handful)}."
      } else {
        "Takes {words.grams(handful)} from the pail."
      }
    </small>
  </p>
}
