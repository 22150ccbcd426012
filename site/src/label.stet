// The lines under "Made from" on a jar's label, in whole grams.
import ./harvest { Harvest, Share }
import ./scrap { gram, nearest_gram }

pub data Line { share: Share, grams: Int }

// Rounding each line by itself could make the lines add up to more or less than the heading. So
// they're all rounded down, and the grams left over go to those that came closest to the next gram.
pub fn lines(harvest: Harvest) -> List<Line> {
  claim result.sum(line => line.grams) == nearest_gram(harvest.compost())
  claim every line in result { (line.grams * gram - line.share.compost).abs() < gram }

  // However little a dinner gave, it has its line. The one that gave most comes first.
  claim is_permutation(result.map(line => line.share), harvest.shares)
  claim every index in 1..result.size {
    result[index - 1].share.compost >= result[index].share.compost
  }

  shares = harvest.shares.sorted_by(share => (-(share.compost % gram), -share.compost))
  var spare = nearest_gram(harvest.compost()) - shares.sum(share => share.compost / gram)
  proof grams_and_rest(shares)
  var found = List<Line>()
  for index, share in shares {
    invariant 0 <= spare * gram <= shares[index..].sum(rest => rest.compost % gram) + gram / 2
    invariant found.sum(line => line.grams)
        + spare
        + shares[index..].sum(rest => rest.compost / gram)
      == nearest_gram(harvest.compost())
    invariant found.map(line => line.share) == shares[..index]

    extra = if spare > 0 and share.compost % gram > 0 { 1 } else { 0 }
    found.push(Line { share, grams: share.compost / gram + extra })
    spare -= extra
  }

  found.sorted_by(line => -line.share.compost)
}

// A line that comes to no grams still stands for some compost.
pub fn Line.weight(self) -> Text {
  if @grams == 0 { "a trace" } else { "{@grams.with_commas()} g" }
}

proof fn grams_and_rest(shares: [Share]) {
  claim shares.sum(share => share.compost)
    == shares.sum(share => share.compost / gram) * gram + shares.sum(share => share.compost % gram)

  if shares.size > 0 { grams_and_rest(shares[1..]) }
}
