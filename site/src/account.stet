// A fate in whole grams, as the page shows it.
import fields
import ./scrap { Fate, gram, nearest_gram }

pub table Form | label: Str | color: Literal {
  food         | "Food"     | "#e8913a"
  worm         | "Worm"     | "#e0607a"
  compost      | "Compost"  | "#54382a"
  gas          | "Gas"      | "#a9b39a"
  water        | "Water"    | "#5b9bc9"
}

pub data Account { food: Int, worm: Int, compost: Int, gas: Int, water: Int }

pub Account is fields.Fields

pub fn Account.total(self) -> Int { @food + @worm + @compost + @gas + @water }

pub fn Account.grams(self, form: Form) -> Int {
  match form {
    :food => @food
    :worm => @worm
    :compost => @compost
    :gas => @gas
    :water => @water
  }
}

// Rounding each figure by itself could make a row add up to a gram more or less than was served.
// So this rounds the running totals, and takes their differences.
pub fn Account.new(fate: Fate) -> Account {
  claim (result.total() * gram - fate.total()).abs() <= gram / 2
  claim (result.food * gram - fate.food).abs() < gram
  claim (result.worm * gram - fate.worm).abs() < gram
  claim (result.compost * gram - fate.compost).abs() < gram
  claim (result.gas * gram - fate.gas).abs() < gram
  claim (result.water * gram - fate.water).abs() < gram

  to_food = nearest_gram(fate.food)
  to_worm = nearest_gram(fate.food + fate.worm)
  to_compost = nearest_gram(fate.food + fate.worm + fate.compost)
  to_gas = nearest_gram(fate.total() - fate.water)
  Account {
    food: to_food,
    worm: to_worm - to_food,
    compost: to_compost - to_worm,
    gas: to_gas - to_compost,
    water: nearest_gram(fate.total()) - to_gas,
  }
}

expect Account(Fate { food: 1400, worm: 400, compost: 2400, gas: 3400, water: 4400 })
  == Account { food: 1, worm: 1, compost: 2, gas: 4, water: 4 }
