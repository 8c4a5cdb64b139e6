// What a village lives on. At each midnight it burns fuel and eats flour.
import ./crates { Crates, Good }
import ./living
import ./weather { Day, Weather, days }

const bitter_cold = -30
const least_first_store = 8

// What a village uses at the midnight that ends this day, if it has enough.
pub fn need_on(weather: Weather, day: Day) -> Crates {
  claim every good: Good { result.count_of(good) == living.need_on(weather, day, good) }

  low = weather.low_on(day)
  Crates { fuel: if low <= bitter_cold { 2 } else if low < 0 { 1 } else { 0 }, flour: 1 }
}

// What a village begins with. Together with its order, that's enough for the whole winter.
pub fn first_store(weather: Weather, order: Crates) -> Crates {
  claim result.fuel == max(8, living.need_through(weather, 40, :fuel) - order.fuel)
  claim result.flour == max(8, living.need_through(weather, 40, :flour) - order.flour)
  claim result.lumber == 0
  claim every good: Good {
    result.count_of(good) + order.count_of(good) >= living.need_through(weather, 40, good)
  }

  var need = Crates {}
  for day in 1..=days {
    invariant every good: Good {
      need.count_of(good) == living.need_through(weather, day - 1, good)
    }

    need = need.with_more(need_on(weather, day))
  }

  Crates {
    fuel: max(least_first_store, need.fuel - order.fuel),
    flour: max(least_first_store, need.flour - order.flour),
  }
}

// A village's own account of the winter so far. Haulage keeps count of what it was delivered.
pub data Store { began: Crates, used: Crates = Crates {}, hard_nights: Size = 0 }

// What's left, out of the first store and the deliveries.
pub fn Store.stock(self, delivered: Crates) -> Crates { @began.with_more(delivered).less(@used) }

// A village that has too little uses what it has, and owes nothing.
pub fn Store.after_midnight(self, delivered: Crates, need: Crates) -> Store {
  stock = @stock(delivered)
  taken = Crates { fuel: min(need.fuel, stock.fuel), flour: min(need.flour, stock.flour) }
  Store {
    began: @began,
    used: @used.with_more(taken),
    hard_nights: if taken == need { @hard_nights } else { @hard_nights + 1 },
  }
}
