// What it's like inside one pocket, and what a worm thinks of that.
import ./kinds { Kind, Percent }

pub const room_temperature = 19
pub const hot_temperature = 30
pub const neutral_ph = 70
pub const sour_ph = 55
pub const least_air = 35
pub const ideal_moisture = 75

// The temperature is in degrees Celsius, and the pH is in tenths.
pub data Climate {
  moisture: Percent,
  air: Percent,
  food: Percent,
  temperature: Int = room_temperature,
  ph: Int = neutral_ph,
}

pub table Trouble | prevention: Str {
  hot             | "Serve less, or heap it away from the last meal."
  sour            | "Add eggshell, or serve less citrus."
  airless         | "Add paper, or serve less melon."
}

// What can be tucked into a pocket that has a trouble. Only time helps one that's hot.
pub table Cure | kind: Kind | trouble: Trouble {
  paper        | :paper     | :airless
  eggshell     | :eggshell  | :sour
}

pub fn Climate.has(self, trouble: Trouble) -> Bool {
  match trouble {
    :hot => @temperature >= hot_temperature
    :sour => @ph <= sour_ph
    :airless => @air < least_air
  }
}

pub fn Climate.troubles(self) -> List<Trouble> { Trouble.all.filter(trouble => @has(trouble)) }

pub fn Climate.needs(self, cure: Cure) -> Bool {
  claim result == ((cure.kind == :paper and @air < 35) or (cure.kind == :eggshell and @ph <= 55))

  @has(cure.trouble)
}

pub fn Climate.is_safe(self) -> Bool {
  claim result == (@temperature < hot_temperature and @ph > sour_ph and @air >= least_air)

  not (@has(:hot) or @has(:sour) or @has(:airless))
}

// A safe pocket scores from 0 to 1000. One that's in trouble scores far below any safe one.
pub fn Climate.comfort(self) -> Int {
  claim if @is_safe() { 0 <= result <= 1000 } else { result <= -1000 }
  claim (result == 1000)
    == (@is_safe() and @food == 100 and @air == 100 and @moisture == ideal_moisture)

  dampness = 100 - (@moisture - ideal_moisture).abs()
  score = 5 * @food + 3 * dampness + 2 * @air
  if @is_safe() { score } else { score - 2000 }
}

// More food, more air, and moisture nearer the ideal each make a safe pocket more comfortable.
pub proof fn comfort_follows_moisture_air_and_food(worse: Climate, better: Climate) {
  require worse.is_safe() and better.is_safe()
  require better.food >= worse.food and better.air >= worse.air

  spec closer_by =
    (worse.moisture - ideal_moisture).abs() - (better.moisture - ideal_moisture).abs()

  require closer_by >= 0

  claim better.comfort() >= worse.comfort()
  claim if better.food > worse.food or better.air > worse.air or closer_by > 0 {
    better.comfort() > worse.comfort()
  }
}

const pleasant = Climate { moisture: 75, air: 80, food: 50 }

expect pleasant.troubles() == [] and pleasant.comfort() == 710
expect Climate { ..pleasant, temperature: 29, ph: 56, air: 35 }.troubles() == []

expect Climate { ..pleasant, temperature: 30, ph: 55, air: 34 }.troubles()
  == [:hot, :sour, :airless]
