// When the household cooks, and what. It starts on the opening day with the dinner `first`.
import ./dinner { Dinner }
import ./menu { Recipe, opening_day }

pub const days_between = 3

pub fn is_cooking_day(day: Size) -> Bool { (day - opening_day).floor_mod(days_between) == 0 }

// The first day after this one that has a dinner.
pub fn next_day(day: Size) -> Size {
  day + days_between - (day - opening_day).floor_mod(days_between)
}

pub fn dinner_on(day: Size, first: Recipe) -> Dinner {
  turn = (day - opening_day).floor_div(days_between)
  menu.dinners[(first + turn).floor_mod(menu.dinners.size)]
}

// The next three dinners after this day, with their days.
pub fn upcoming(day: Size, first: Recipe) -> List<(Size, Dinner)> {
  List.filled_by(3, turn => {
    later: Size = next_day(day) + turn * days_between
    (later, dinner_on(later, first))
  })
}

test "dinners come every third day, down the menu and round again" {
  today = each(opening_day, opening_day + 1, opening_day + 2)
  expect upcoming(today, 7).map(((day, dinner)) => (day - opening_day, dinner.name))
    == [(3, "Party fruit salad"), (6, "Sunday roast"), (9, "Potato soup")]
}
