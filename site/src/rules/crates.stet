// The goods that the villages need, which are counted in crates.

pub table Good | title: Str | kilograms: Int {
  fuel         | "Fuel"     | 1000
  flour        | "Flour"    | 600
  lumber       | "Lumber"   | 1400
}

pub data Crates { fuel: Size = 0, flour: Size = 0, lumber: Size = 0 }

pub fn Crates.one(good: Good) -> Crates {
  match good {
    :fuel => Crates { fuel: 1 }
    :flour => Crates { flour: 1 }
    :lumber => Crates { lumber: 1 }
  }
}

pub fn Crates.total(piles: [Crates]) -> Crates {
  claim every good: Good {
    result.count_of(good) == piles.sum(pile => pile.count_of(good))
  }

  var sum = Crates {}
  for pile in piles { sum = sum.with_more(pile) }
  sum
}

pub fn Crates.count_of(self, good: Good) -> Size {
  claim result == [@fuel, @flour, @lumber][Int(good)]

  match good {
    :fuel => @fuel
    :flour => @flour
    :lumber => @lumber
  }
}

pub fn Crates.count(self) -> Int { @fuel + @flour + @lumber }

pub fn Crates.kilograms(self) -> Int {
  @fuel * Good.fuel.kilograms + @flour * Good.flour.kilograms + @lumber * Good.lumber.kilograms
}

pub fn Crates.includes(self, other: Crates) -> Bool {
  claim result == every good: Good { @count_of(good) >= other.count_of(good) }

  @fuel >= other.fuel and @flour >= other.flour and @lumber >= other.lumber
}

pub fn Crates.with_more(self, other: Crates) -> Crates {
  claim every good: Good {
    result.count_of(good) == @count_of(good) + other.count_of(good)
  }

  Crates { fuel: @fuel + other.fuel, flour: @flour + other.flour, lumber: @lumber + other.lumber }
}

pub fn Crates.less(self, other: Crates) -> Crates {
  require @includes(other)
  claim every good: Good {
    result.count_of(good) == @count_of(good) - other.count_of(good)
  }

  Crates { fuel: @fuel - other.fuel, flour: @flour - other.flour, lumber: @lumber - other.lumber }
}

expect Crates { fuel: 2, flour: 1, lumber: 3 }.kilograms() == 6800
expect Crates.total(Good.all.map(Crates.one)) == Crates { fuel: 1, flour: 1, lumber: 1 }
