// The caddy, which holds the handfuls that will be served next. It's the same in both games, but
// for how it's filled and how it's served, and this file has those side by side.
import ./dinner { Dinner, handful, has_room }
import ./grid { Column }
import ./home { Home, House }
import ./kinds { Kind }
import ./scrap { Mass }

// In free play the player makes up a dinner and names it. A house's handfuls come from its pail,
// and each stays with the dinner that it was cooked for.
pub type Source = made_up(name: Text) | pail

pub type Caddy {
  pub readonly handfuls: List<Kind>,
  // The kinds that it could take one more handful of.
  pub readonly on_offer: List<Kind>,
  pub readonly source: Source,
}

// With no house it's free play, where scraps are endless and the caddy has the player's `draft`.
pub fn Caddy.new(house: House?, draft: Dinner) -> Caddy {
  match house {
    none => Caddy {
      handfuls: draft.caddy,
      on_offer: if has_room(draft.caddy) { Kind.all } else { [] },
      source: :made_up(if draft.name.is_blank() { "Leftovers" } else { draft.name.trim() }),
    }
    some(kept) => Caddy {
      handfuls: kept.pail.caddy,
      on_offer: Kind.all.filter(kind => kept.pail.can_pick(kind)),
      source: :pail,
    }
  }
}

// The game that serving this would lead to. `home` is the one that it was filled in.
pub fn Caddy.served_into(self, take home: Home, middle: Column) -> Home {
  match @source {
    :made_up(name) => home.serve(Dinner { name, caddy: @handfuls }, middle)
    :pail => home.serve_caddy(middle)
  }

  home
}

pub fn Caddy.count(self, kind: Kind) -> Size { @handfuls.count(other => other == kind) }

pub fn Caddy.mass(self) -> Mass { @handfuls.size * handful }
