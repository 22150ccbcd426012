// How dates and weights are written.
import time
import ./kinds { Kind }
import ./scrap { Mass, nearest_gram }

const months = ["Jan", "Feb", "Mar", "Apr", "May", "Jun", "Jul", "Aug", "Sep", "Oct", "Nov", "Dec"]
const first_day = time.Date { year: 2027, month: 2, day: 1 }

// The date of one of the bin's days, such as "2 Mar".
pub fn date(day: Size) -> Text {
  found = first_day.plus_days(day) else return "Day {day}"
  "{found.day} {months[found.month - 1]}"
}

// A weight to the nearest gram, such as "1,250 g".
pub fn grams(mass: Mass) -> Text { "{nearest_gram(mass).with_commas()} g" }

pub fn tenths(count: Int) -> Text { (F64(count) / 10.0).to_fixed(1) }

// This leaves out neither, even at zero, since a harvest has to report both.
pub fn residents(worms: Int, cocoons: Int) -> Text {
  "{worms.with_noun("worm", "worms")} and {cocoons.with_noun("cocoon", "cocoons")}"
}

// Joins words as in "hot, sour and airless".
pub fn listed(items: [Text]) -> Text {
  if items.size < 2 { return items.join("") }
  "{items[..items.size - 1].join(", ")} and {items[items.size - 1]}"
}

// Counts handfuls in the order of the kitchen's list, as in "1 peelings and 6 melon".
pub fn handfuls(kinds: [Kind]) -> Text {
  present = Kind.all.filter(kind => kinds.has(kind))
  listed(present.map(kind => "{kinds.count(other => other == kind)} {kind.name}"))
}

expect handfuls([:melon, :peelings, :melon]) == "1 peelings and 2 melon"
expect listed(["hot"]) == "hot" and listed(["hot", "sour", "airless"]) == "hot, sour and airless"
expect [0, 27, 28, 334].map(day => date(day)) == ["1 Feb", "28 Feb", "1 Mar", "1 Jan"]
expect [0, 1499, 1_249_500].map(mass => grams(mass)) == ["0 g", "1 g", "1,250 g"]
