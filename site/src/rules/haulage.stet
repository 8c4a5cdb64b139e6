// The roads, the trucks, the crates and the stores through one winter. Other modules can only
// change them through these methods, so the rules here hold whatever the player or the dispatcher
// does.
import ./changes
import ./crates { Crates, Good }
import ./ice { Current, Ice, flood_kilograms }
import ./lake { Lake }
import ./living
import ./promises
import ./roads { Span, Stretch, Village, depot, village_count }
import ./safety
import ./stores { Store, need_on }
import ./trips { Leg, Trip, empty_truck_kilograms, weight_on }
import ./warnings { HardNight }
import ./weather { Tick, Weather, last_tick, midnights_by, ticks_per_day }

// `trips` has an entry for each truck, and `delivered` and `stores` have one for each village.
pub type Haulage {
  pub readonly weather: Weather,
  pub readonly now: Tick,
  pub readonly lake: Lake,
  pub readonly stretches: List<Stretch>,
  pub readonly trips: List<Trip>,
  pub readonly supply: Crates,
  pub readonly at_depot: Crates,
  delivered: List<Crates>,
  stores: List<Store>,
} where delivered.size == village_count and stores.size == village_count
  // Every crate is at the depot, aboard or delivered.
  claim every good: Good {
    @at_depot.count_of(good)
        + @trips.sum(trip => trip.aboard().count_of(good))
        + @delivered.sum(pile => pile.count_of(good))
      == @supply.count_of(good)
  }
  // No store is ever below zero.
  claim every k, store in @stores {
    every good: Good { living.stock(store, @delivered[k], good) >= 0 }
  }
  // A Trip always leads home. With this, the ice will bear each truck all the way there.
  claim safety.are_safe(@trips, @stretches, @weather, @now)
  // The ice will bear each plow too, and no truck is on a stretch before its plow is across.
  claim every stretch in @stretches { safety.bears_its_plow(stretch, @weather, @now) }
  claim every trip in @trips {
    every leg in trip.legs { @stretches[leg.stretch].opens <= @now }
  }
  // No plowing or flooding keeps any ice from the thaw.
  claim every current: Current {
    @lake.ice_over(current).strength <= changes.strongest_ice(@weather, @now)
  }
  claim every stretch in @stretches {
    (stretch.strength() else 0) <= changes.strongest_ice(@weather, @now)
  }
  // The forecast and the supply are fixed, and a road stays what it was laid as until it's taken
  // up.
  claim every method { @weather == old @weather and @supply == old @supply }
  claim every method except [take_up] { changes.roads_last(old @stretches, @stretches) }
  // A truck only gets home by driving there, and what's delivered stays delivered. Since take_up
  // renumbers the stretches, it has a claim of its own about the timetables.
  claim every pub method except [take_up] {
    @now >= old @now and changes.timetables_last(old @trips, @trips, @now)
  }
  claim every method {
    every k, pile in old @delivered {
      every good: Good { @delivered[k].count_of(good) >= pile.count_of(good) }
    }
  }
  // No change brings a hard night sooner, and only a midnight draws on a store.
  claim every pub method { promises.are_kept(old self, self) }
  claim every pub method {
    every k, store in @stores {
      store.began == (old @stores)[k].began and (@now > old @now or store == (old @stores)[k])
    }
  }

pub fn booked_wear(trips: [Trip], stretch: Int) -> Int {
  claim result == safety.booked_wear(trips, stretch)

  trips.sum(trip => trip.wear_on(stretch))
}

// The legs that are booked over a stretch, which account for all its wear and all the weight on it.
fn crossings(trips: [Trip], stretch: Int) -> List<Leg> {
  claim every leg in result { leg.stretch == stretch }
  claim result.sum(safety.leg_wear) == safety.booked_wear(trips, stretch)
  claim every tick: Int {
    result.sum(leg => safety.leg_weight_on(leg, stretch, tick))
      == safety.weight_on(trips, stretch, tick)
  }

  var found = List<Leg>()
  for done, trip in trips {
    invariant accounts_for(found, trips[..done], [], stretch)

    for k, leg in trip.legs {
      invariant accounts_for(found, trips[..done], trip.legs[..k], stretch)

      if leg.stretch == stretch { found.push(leg) }
    }
  }

  found
}

// `found` wears and weighs on a stretch just as these trips and these further legs do.
spec fn accounts_for(found: [Leg], trips: [Trip], legs: [Leg], stretch: Int) -> Bool {
  wear = legs.sum(leg => if leg.stretch == stretch { safety.leg_wear(leg) } else { 0 })
  found.all(leg => leg.stretch == stretch)
    and found.sum(safety.leg_wear) == safety.booked_wear(trips, stretch) + wear
    and every tick: Int {
      found.sum(leg => safety.leg_weight_on(leg, stretch, tick))
        == safety.weight_on(trips, stretch, tick)
          + legs.sum(leg => safety.leg_weight_on(leg, stretch, tick))
    }
}

// `first_stores` has what each village begins with.
pub fn Haulage.new(
  weather: Weather,
  trucks: Size,
  supply: Crates,
  lake: Lake = Lake(),
  first_stores: [Crates] = [Crates {}; village_count],
) -> Haulage {
  require first_stores.size == village_count
  proved require every current: Current { lake.ice_over(current).strength <= 30_000 }
  claim result.now == 0
    and result.weather == weather
    and result.lake == lake
    and result.stretches.is_empty()
  claim result.supply == supply and result.at_depot == supply and result.trips.size == trucks
  claim every village: Village {
    result.store_of(village) == Store { began: first_stores[village - 1] }
      and result.delivered_to(village) == Crates {}
  }

  Haulage {
    weather,
    now: 0,
    lake,
    stretches: [],
    trips: List.filled(trucks, Trip.parked()),
    supply,
    at_depot: supply,
    delivered: List.filled(village_count, Crates {}),
    stores: first_stores.map(began => Store { began }),
  }
}

pub fn Haulage.delivered_to(self, village: Village) -> Crates { @delivered[village - 1] }

pub fn Haulage.all_delivered(self) -> Crates {
  claim every good: Good {
    result.count_of(good) == @delivered.sum(pile => pile.count_of(good))
  }

  Crates.total(@delivered)
}

pub fn Haulage.all_aboard(self) -> Crates {
  claim every good: Good {
    result.count_of(good) == @trips.sum(trip => trip.aboard().count_of(good))
  }

  Crates.total(@trips.map(trip => trip.aboard()))
}

pub fn Haulage.store_of(self, village: Village) -> Store { @stores[village - 1] }

// What the village began with, plus what was delivered, less what it has used.
pub fn Haulage.in_store(self, village: Village) -> Crates {
  claim every good: Good {
    result.count_of(good) == living.stock(@store_of(village), @delivered_to(village), good)
  }

  @store_of(village).stock(@delivered_to(village))
}

pub fn Haulage.all_hard_nights(self) -> Int { @stores.sum(store => store.hard_nights) }

pub fn Haulage.is_over(self) -> Bool { @now == last_tick }

// ## Roads

// Whether the open lake will bear a plow over this current, from now until then.
pub fn Haulage.bears_plow(self, current: Current, until: Size) -> Bool {
  sheet = @lake.ice_over(current)
  thaw = @weather.thaw_between(@now, min(until, last_tick))
  empty_truck_kilograms <= sheet.strength - sheet.melt(thaw)
}

// A new road is no stronger than the lake that it's plowed on, and bears the plow.
pub fn Haulage.lay(edit self, stretch: Stretch) {
  proved require if stretch.surface is :ice(sheet) {
    sheet.strength <= @lake.ice_over(sheet.current).strength
  }

  proved require safety.bears_its_plow(stretch, @weather, @now)
  claim identical(self, Haulage { ..old self, stretches: old @stretches + [stretch] })

  @stretches.push(stretch)
}

// Nothing has changed, except that there may be more stretches.
pub spec fn only_adds_roads(before: Haulage, after: Haulage) -> Bool {
  identical(after, Haulage { ..before, stretches: after.stretches })
    and after.stretches.size >= before.stretches.size
    and identical(after.stretches[..before.stretches.size], before.stretches)
}

// Whether a truck has yet to cross any of these stretches, going out or coming home.
pub fn Haulage.is_booked_over(self, span: Span) -> Bool { @trips.any(trip => trip.crosses(span)) }

// Removes stretches that no truck needs. Every truck keeps its timetable, over the same roads.
pub fn Haulage.take_up(edit self, span: Span) {
  require span.end <= @stretches.size and not @is_booked_over(span)
  claim identical(self, Haulage { ..old self, stretches: @stretches, trips: @trips })
  claim @stretches == (old @stretches)[..span.first] + (old @stretches)[span.end..]
  claim changes.are_same_trips(old @trips, old @stretches, @trips, @stretches)

  @stretches.remove_range(span.first, span.end)
  @trips = @trips.map(trip => trip.renumbered(span))
  prove every id: Size {
    if not span.has(id) {
      safety.booked_wear(@trips, span.renumber(id)) == safety.booked_wear(old @trips, id)
        and every tick: Int {
          safety.weight_on(@trips, span.renumber(id), tick)
            == safety.weight_on(old @trips, id, tick)
        }
    }
  }

  prove every village: Village {
    every good: Good {
      every tick: Int {
        promises.supplied_by(self, village, good, tick)
          == promises.supplied_by(old self, village, good, tick)
      }
    }
  }
}

// Trucks that are booked over a resting stretch still cross it, since it's their way home.
pub fn Haulage.set_resting(edit self, id: Size, is_resting: Bool) {
  require id < @stretches.size
  claim identical(self, Haulage { ..old self, stretches: @stretches })
  claim @stretches
    == (old @stretches).with_item_at(id, Stretch { ..(old @stretches)[id], is_resting })

  @stretches[id].is_resting = is_resting
}

pub fn Haulage.can_flood(self, id: Size) -> Bool {
  require id < @stretches.size

  // It takes a hard frost, and ice that's there and could be thicker.
  claim result
    == (@weather.degrees_at(@now) <= -8
      and @stretches[id].surface is :ice(was)
      and 0 < was.strength <= 28_000)

  :ice(sheet) = @stretches[id].surface else return false
  sheet.can_be_flooded(@weather.degrees_at(@now))
}

pub fn Haulage.flood(edit self, id: Size) {
  require id < @stretches.size and @can_flood(id)
  claim identical(self, Haulage {
    ..old self,
    stretches: (old @stretches).with_item_at(id, @stretches[id]),
  })

  claim changes.has_gained((old @stretches)[id], @stretches[id], 2000)

  :ice(sheet) = @stretches[id].surface else return
  @stretches[id].surface = :ice(Ice { ..sheet, strength: sheet.strength + flood_kilograms })
}

// ## Booking

fn Haulage.is_safe(self, leg: Leg, trips: [Trip]) -> Bool {
  claim result == safety.is_safe(leg, trips, @stretches, @weather, @now)

  stretch = @stretches.get(leg.stretch) else return false
  (start, booked) = (max(leg.leaves, @now), crossings(trips, leg.stretch))
  wear = booked.sum(other => other.wear_on(leg.stretch))
  prove wear == safety.booked_wear(trips, leg.stretch)
  stretch.joins(leg.from, leg.to)
    and leg.arrives - leg.leaves == stretch.ticks
    and leg.arrives > start
    and every tick in start + 1..=leg.arrives {
      stretch.bears(weight_on(booked, leg.stretch, tick), wear, @weather.thaw_between(@now, tick))
    }
}

fn Haulage.are_safe(self, trips: [Trip]) -> Bool {
  claim result == safety.are_safe(trips, @stretches, @weather, @now)

  trips.all(trip => trip.legs.all(leg => @is_safe(leg, trips)))
}

// A truck may go if it's parked, and the trip leaves the depot now, with crates that are there, on
// roads that take bookings. It has to be safe, and leave every other trip safe too.
spec fn Haulage.may_go(self, truck: Size, trip: Trip) -> Bool {
  @trips[truck].is_parked()
    and trip.legs.first() is some(first)
    and (first.from, first.leaves) == (depot, @now)
    and @at_depot.includes(first.load)
    and safety.are_safe(@trips.with_item_at(truck, trip), @stretches, @weather, @now)
    and every leg in trip.legs {
      @stretches[leg.stretch].opens <= @now and not @stretches[leg.stretch].is_resting
    }
}

pub fn Haulage.can_book(self, truck: Size, trip: Trip) -> Bool {
  require truck < @trips.size
  claim result == @may_go(truck, trip)

  var trips = copy @trips
  trips[truck] = trip
  @trips[truck].is_parked()
    and trip.place() == depot
    and trip.legs.first()?.leaves == @now
    and @at_depot.includes(trip.aboard())
    and @are_safe(trips)
    and trip.legs.all(leg => @stretches[leg.stretch].takes_bookings(@now))
}

// Loads the truck and sends it off. Returns false, and changes nothing, if it may not go.
pub fn Haulage.book(edit self, truck: Size, trip: Trip) -> Bool {
  require truck < @trips.size
  claim result == (old self).may_go(truck, trip)
  claim identical(self, Haulage { ..old self, trips: @trips, at_depot: @at_depot })
  claim if result {
    @trips == (old @trips).with_item_at(truck, trip)
  } else {
    identical(self, old self)
  }

  if not @can_book(truck, trip) { return false }
  @at_depot = @at_depot.less(trip.aboard())
  @trips[truck] = trip
  true
}

// ## Time

// Moves on by one tick, and returns the legs that were finished.
pub fn Haulage.tick(edit self) -> List<Leg> {
  require not @is_over()
  claim @now == old @now + 1 and @at_depot == old @at_depot
  claim @trips.size == old @trips.size and @stretches.size == old @stretches.size

  // Each truck keeps to its timetable.
  claim every truck, trip in @trips { trip.legs == legs_after((old @trips)[truck], @now) }

  claim result == (old @trips).flat_map(trip => leg_ending(trip, @now))
  claim @lake == (old @lake).weathered(@weather, @now)

  // A village gets what comes off the trucks that have just reached it, and nothing else.
  claim every village: Village {
    every good: Good {
      arrived = (old @trips).sum(trip => unloaded(trip, @now, village, good))
      @delivered_to(village).count_of(good)
        == (old self).delivered_to(village).count_of(good) + arrived
    }
  }

  // A store is only drawn on at midnight, and what has just been delivered is in time for that.
  claim every k, store in @stores {
    if @now % 144 == 0 {
      living.has_passed_midnight((old @stores)[k], store, @delivered[k], @weather, @now / 144)
    } else {
      store == (old @stores)[k]
    }
  }

  // If nothing more is booked, each village's sign is exactly right.
  claim every village: Village {
    every night: HardNight? {
      if promises.is_next_hard_night(old self, village, night) {
        promises.comes_true(old self, self, village, night)
      }
    }
  }

  // Each stretch loses just the wear that was booked for the crossings that are now done, and then
  // takes the weather.
  claim every id, stretch in @stretches {
    wear = safety.booked_wear(old @trips, id) - safety.booked_wear(@trips, id)
    changes.has_aged((old @stretches)[id], stretch, wear, @weather.degrees_at(@now), @now)
  }

  var finished = List<Leg>()
  for truck in 0..@trips.size {
    invariant @now == old @now and @trips.size == old @trips.size
    invariant @supply == old @supply and @at_depot == old @at_depot and @weather == old @weather
    invariant @lake == old @lake
    invariant @stretches.size == old @stretches.size and every id, stretch in @stretches {
      gain = safety.booked_wear(@trips, id) - safety.booked_wear(old @trips, id)
      changes.has_gained((old @stretches)[id], stretch, gain)
    }

    invariant every k, trip in @trips {
      if k < truck {
        trip.legs == legs_after((old @trips)[k], @now + 1)
      } else {
        trip == (old @trips)[k]
      }
    }

    invariant finished == (old @trips)[..truck].flat_map(trip => leg_ending(trip, @now + 1))
    invariant every k, pile in @delivered {
      every good: Good {
        arrived = (old @trips)[..truck].sum(trip => unloaded(trip, @now + 1, k + 1, good))
        pile.count_of(good) == (old @delivered)[k].count_of(good) + arrived
      }
    }

    invariant every done in 0..truck {
      every leg in @trips[done].legs { leg.arrives > @now + 1 }
    }

    if @trips[truck].legs.first()?.arrives == @now + 1 {
      finished.push(@trips[truck].legs[0])
      @finish_leg(truck)
    }
  }

  @weather_the_ice()
  if @now % ticks_per_day == 0 { @pass_midnight() }
  proof promises.a_tick_keeps_them(old self, self)
  finished
}

fn Haulage.pass_midnight(edit self) {
  require @now >= ticks_per_day

  need = need_on(@weather, midnights_by(@now))
  @stores = List.filled_by(village_count, k => @stores[k].after_midnight(@delivered[k], need))
}

pub spec fn legs_after(trip: Trip, tick: Int) -> [Leg] {
  if trip.legs.first()?.arrives == tick { trip.legs[1..] } else { trip.legs }
}

spec fn leg_ending(trip: Trip, tick: Int) -> [Leg] {
  if trip.legs.first()?.arrives == tick { trip.legs[..1] } else { trip.legs[..0] }
}

// The crates of one good that come off a truck, in this village and at this tick.
pub spec fn unloaded(trip: Trip, tick: Int, village: Int, good: Good) -> Int {
  if trip.legs.size > 1 and trip.legs[0].arrives == tick and trip.legs[0].to == village {
    trip.legs[0].load.count_of(good) - trip.legs[1].load.count_of(good)
  } else {
    0
  }
}

fn Haulage.finish_leg(edit self, truck: Size) {
  require truck < @trips.size and not @trips[truck].is_parked()
  claim @now == old @now and @trips == (old @trips).with_item_at(truck, (old @trips)[truck].rest())

  spec done = (old @trips)[truck].legs[0]

  // The stretch that was crossed loses just the wear that was booked, and no other changes.
  claim @stretches.size == old @stretches.size and every id, stretch in @stretches {
    wear = if id == done.stretch { safety.leg_wear(done) } else { 0 }
    changes.has_gained((old @stretches)[id], stretch, -wear)
      and safety.booked_wear(@trips, id) == safety.booked_wear(old @trips, id) - wear
  }

  // Crates are only delivered to the village that the truck has come to.
  claim every k, pile in @delivered {
    every good: Good {
      arrived = unloaded((old @trips)[truck], done.arrives, k + 1, good)
      pile.count_of(good) == (old @delivered)[k].count_of(good) + arrived
    }
  }

  leg = copy @trips[truck].legs[0]
  rest = @trips[truck].rest()
  @stretches[leg.stretch] = @stretches[leg.stretch].worn(ice.wear(leg.kilograms()))
  if Village.of(leg.to) is some(village) {
    @delivered[village - 1] = @delivered[village - 1].with_more(leg.load.less(rest.aboard()))
  }

  @trips[truck] = rest
  prove every stretch: Int {
    safety.booked_wear(@trips, stretch)
      == safety.booked_wear(old @trips, stretch)
        - (if stretch == leg.stretch { safety.leg_wear(leg) } else { 0 })
  }

  prove every trip in @trips {
    every other in trip.legs {
      safety.is_safe(other, old @trips, old @stretches, @weather, @now)
    }
  }
}

fn Haulage.weather_the_ice(edit self) {
  require not @is_over()
  proved require every trip in @trips {
    every leg in trip.legs { leg.arrives > @now + 1 }
  }

  claim identical(self, Haulage { ..old self, lake: @lake, stretches: @stretches, now: @now })
  claim @lake == (old @lake).weathered(@weather, @now)
  claim @now == old @now + 1 and @stretches.size == old @stretches.size
  claim every id, stretch in @stretches {
    changes.has_aged((old @stretches)[id], stretch, 0, @weather.degrees_at(@now), @now)
  }

  (frost, thaw) = (@weather.frost_at(@now + 1), @weather.thaw_between(@now, @now + 1))
  @stretches = @stretches.map(stretch => stretch.weathered(frost, thaw))
  @lake = @lake.weathered(@weather, @now + 1)
  @now += 1
}

// ## What must never happen

// No truck is ever on ice that's weaker than the truck is heavy, or has such ice ahead of it.
pub proof fn no_truck_breaks_through(haulage: Haulage) {
  claim every trip in haulage.trips {
    every leg in trip.legs {
      if haulage.stretches[leg.stretch].surface is :ice(sheet) {
        sheet.strength >= safety.weight(leg)
      }
    }
  }
}

// The trucks that are out on a stretch of ice never weigh more than it bears, all together.
pub proof fn no_trucks_break_through_together(haulage: Haulage) {
  claim every id, stretch in haulage.stretches {
    if stretch.surface is :ice(sheet) {
      sheet.strength >= haulage.trips.sum(trip => driving_on(trip, id, haulage.now))
    }
  }

  prove every id in 0..haulage.stretches.size {
    haulage.trips.sum(trip => driving_on(trip, id, haulage.now))
      <= safety.weight_on(haulage.trips, id, haulage.now + 1)
  } by {
    sum_le(
      haulage.trips,
      trip => driving_on(trip, id, haulage.now),
      trip => safety.trip_weight_on(trip, id, haulage.now + 1),
    )
  }
}

// A truck's weight, if it has set out on its next leg, and that's over this stretch.
spec fn driving_on(trip: Trip, id: Int, now: Int) -> Int {
  leg = trip.legs.first() else return 0
  if leg.stretch == id and leg.leaves <= now { safety.weight(leg) } else { 0 }
}

// The thaw can't catch a truck partway over. The ice outlasts the time that the stretch really
// takes, counted from when the truck drives onto it.
pub proof fn no_truck_is_caught_by_the_thaw(haulage: Haulage) {
  claim every trip in haulage.trips {
    every leg in trip.legs {
      road = haulage.stretches[leg.stretch]
      across = leg.leaves + road.ticks
      across <= last_tick
        and if road.surface is :ice(sheet) {
          every tick in haulage.now..=across {
            melted = haulage.weather.thaw_between(haulage.now, tick) * (4 + sheet.current)
            sheet.strength - melted >= safety.weight(leg)
          }
        }
    }
  }

  prove every trip in haulage.trips {
    every leg in trip.legs {
      safety.weight(leg) <= safety.weight_on(haulage.trips, leg.stretch, leg.arrives)
    }
  }
}

// A truck that's out has an unbroken road ahead of it, which ends at the depot.
pub proof fn no_truck_is_cut_off(haulage: Haulage) {
  claim every trip in haulage.trips {
    every k, leg in trip.legs {
      road = haulage.stretches[leg.stretch]
      ((road.from, road.to) == (leg.from, leg.to) or (road.to, road.from) == (leg.from, leg.to))
        and leg.to == (if k + 1 < trip.legs.size { trip.legs[k + 1].from } else { depot })
    }
  }
}

// A truck never waits out on the road, or leaves crates there, and it never gains any on the way.
pub proof fn no_truck_stops_short_of_a_village(trip: Trip) {
  claim every k in 1..trip.legs.size {
    (leg, next) = (trip.legs[k - 1], trip.legs[k])
    if 1 <= leg.to <= 7 {
      next.leaves >= leg.arrives
        and every good: Good { next.load.count_of(good) <= leg.load.count_of(good) }
    } else {
      next.leaves == leg.arrives and next.load == leg.load
    }
  }
}

// When the winter is over, every truck is back at the depot, and no crate is left aboard.
pub proof fn no_truck_is_stranded(haulage: Haulage) {
  claim haulage.is_over() == (haulage.now == 40 * 144)
  claim if haulage.is_over() {
    every trip in haulage.trips {
      trip.legs.is_empty()
        and trip.is_parked()
        and trip.place() == depot
        and trip.aboard() == Crates {}
    }
  }
}
