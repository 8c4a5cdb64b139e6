// What a village has yet to be sent, and when it would go short without it.
import ../rules/crates { Crates, Good }
import ../rules/haulage { Haulage }
import ../rules/roads { Village }
import ../rules/stores { need_on }
import ../rules/warnings { is_near }
import ../rules/weather { Day, Tick, days, midnights_by }

// `lacking` is what's left of its order. For each good, `missed` has the day on which the village
// would miss each crate that it has yet to be sent. Crates on their way count as in store.
pub type Needs {
  pub readonly village: Village,
  pub readonly now: Tick,
  pub readonly lacking: Crates,
  missed: List<List<Day>>,
}

pub fn Needs.new(haulage: Haulage, village: Village, order: Crates) -> Needs {
  coming = on_their_way(haulage, village)
  stock = haulage.in_store(village).with_more(coming)
  var missed = List.filled(Good.all.size, List<Day>()), need = Crates {}
  for day in midnights_by(haulage.now) + 1..=days {
    need = need.with_more(need_on(haulage.weather, day))
    for good in Good.all {
      edit crates = missed[Int(good)]
      while stock.count_of(good) + crates.size < need.count_of(good) { crates.push(day) }
    }
  }

  lacking = order.less(haulage.delivered_to(village).with_more(coming))
  Needs { village, now: haulage.now, lacking, missed }
}

fn on_their_way(haulage: Haulage, village: Village) -> Crates {
  Crates.total(
    haulage.trips.filter(trip => trip.destination() == village).map(trip => trip.aboard())
  )
}

// The day on which a good would first be short, if the village were sent this load too. It's none
// if the good would last the winter.
pub fn Needs.short_on(self, good: Good, load: Crates = Crates {}) -> Day? {
  @missed[Int(good)].get(load.count_of(good))
}

// The day by which the village needs this load's crates of a good. It's none unless the load has
// some, and the good would be short within three midnights.
pub fn Needs.needed_by(self, load: Crates, good: Good) -> Day? {
  day = try @short_on(good)
  if load.count_of(good) > 0 and is_near(day, @now) { day } else { none }
}

// The soonest day by which any of this load is needed.
pub fn Needs.soonest_for(self, load: Crates) -> Day? {
  Good.all.filter_map(good => @needed_by(load, good)).min()
}

// How pressing a need is, for ranking. A sooner one is greater, and no need is the least.
pub fn urgency(needed_by: Day?) -> Int {
  day = needed_by else return 0
  days + 1 - day
}
