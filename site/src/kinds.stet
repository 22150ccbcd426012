// What comes out of the kitchen, and how each kind behaves in the bin.
import json { Json }

pub type Percent = Int where 0 <= it <= 100

// `pace` is how many parts in a thousand soften in one tick, at room temperature. Once it's soft, a
// scrap gives off `heat` and `acid`, and draws worms by its `lure`. `loft` keeps a pocket open to
// the air, and a scrap with less than none packs it shut.
pub table Kind | label: Str | pace: Percent | wetness: Percent | heat: Int | acid: Int | lure: Int
    | loft: Int {
  peelings | "Peelings" | 36  | 70  | 4  | 2  | 5  | 1
  greens   | "Greens"   | 75  | 85  | 7  | 1  | 6  | -2
  melon    | "Melon"    | 100 | 100 | 2  | 4  | 12 | -9
  citrus   | "Citrus"   | 28  | 75  | 2  | 30 | 1  | 0
  bread    | "Bread"    | 60  | 45  | 16 | 6  | 5  | -5
  coffee   | "Coffee"   | 45  | 60  | 12 | 7  | 8  | -3
  eggshell | "Eggshell" | 20  | 15  | 0  | 0  | 1  | 3
  paper    | "Paper"    | 22  | 40  | 0  | 0  | 1  | 14
}

pub Kind is Json
