// What comes out of the kitchen, and how each kind behaves in the bin.
import json { Json }

pub type Percent = Int where 0 <= it <= 100

// `pace` is how many parts in a thousand soften in one tick, at room temperature. Once it's soft, a
// scrap gives off `heat` and `acid`, and draws worms by its `lure`. `loft` keeps a pocket open to
// the air, and a scrap with less than none packs it shut.
pub table Kind | label: Str | pace: Percent | wetness: Percent | heat: Int | acid: Int | lure: Int
    | loft: Int {
  peelings | "Peelings" | 48  | 70  | 4  | 2  | 4  | 1
  greens   | "Greens"   | 75  | 85  | 6  | 1  | 6  | -2
  melon    | "Melon"    | 100 | 100 | 2  | 4  | 20 | -11
  citrus   | "Citrus"   | 36  | 75  | 2  | 30 | 0  | 0
  bread    | "Bread"    | 60  | 45  | 16 | 6  | 5  | -5
  coffee   | "Coffee"   | 55  | 60  | 12 | 7  | 9  | -3
  eggshell | "Eggshell" | 26  | 15  | 0  | 0  | 0  | 3
  paper    | "Paper"    | 30  | 40  | 0  | 0  | 0  | 14
}

pub Kind is Json
