// How the page puts the game into words.
import ./game { Game, Obstacle, Score, cost }
import ./rules/ice { Current }
import ./rules/warnings { HardNight }
import ./rules/weather { Weather, day_of, last_tick, ticks_per_hour }
import ./survey { Piece }
import ./terrain { units_per_kilometer }

// Strengths are rounded down, so that ice is never said to bear more than it does.
pub fn tonnes(kilograms: Size) -> Text { "{kilograms / 1000}.{kilograms % 1000 / 100} t" }

pub fn celsius(degrees: Int) -> Text {
  if degrees < 0 { "−{-degrees} °C" } else { "{degrees} °C" }
}

pub table current(speed: Current) -> Str {
  0..=1 => "Still water"
  2..=4 => "A slow current"
  else  => "A swift current"
}

// The first day on which it's above freezing.
pub fn first_thaw(weather: Weather) -> Int {
  for tick in 0..=last_tick {
    if weather.degrees_at(tick) > 0 { return day_of(tick) }
  }

  day_of(last_tick)
}

pub fn season(game: Game) -> Text {
  days_left = first_thaw(game.haulage.weather) - day_of(game.haulage.now)
  if days_left > 0 { return "{days_left.with_noun("day", "days")} until the thaw" }
  if game.haulage.lake.is_open_water() { "Open water" } else { "The thaw has come" }
}

pub fn estimate(pieces: [Piece]) -> Text {
  units = pieces.sum(piece => piece.length().round().to_int_clamped())
  hours = pieces.sum(cost).ceil_div(ticks_per_hour)
  "{units.ceil_div(units_per_kilometer)} km, for {hours.with_noun("hour", "hours")} of the crew's work"
}

// `draft` is the part of a line that comes before any thin ice.
pub fn draft_hint(draft: [Piece], meets_thin_ice: Bool) -> Text {
  if not meets_thin_ice { return estimate(draft) }
  if draft.is_empty() {
    return "The ice ahead won't bear a plow. It's too thin, or has melted."
  }

  "{estimate(draft)}. Beyond that, thin ice or open water won't bear a plow."
}

pub table stopped_by(obstacle: Obstacle) -> Str {
  :thin_ice   => "Thin ice or open water stopped the road, since it wouldn't bear the plow."
  :crew_hours => "The crew ran out of hours. Carry on from the road's end when they've rested."
}

// What a village's sign says of its next hard night.
pub fn warning(next: HardNight?) -> Text {
  night = next else return "Stocked until spring"
  goods = if night.short.flour == 0 {
    "Fuel"
  } else if night.short.fuel == 0 {
    "Flour"
  } else {
    "Fuel and flour"
  }

  "{goods} short day {night.day}"
}

// What a village's sign says once the winter is over.
pub fn hard_nights(count: Int) -> Text {
  if count == 0 { "No hard nights" } else { count.with_noun("hard night", "hard nights") }
}

// What the dispatcher is doing, and why.
pub fn dispatch_news(game: Game) -> Text {
  if game.haulage.is_over() { return "The winter is over." }
  if game.haulage.at_depot.count() == 0 { return "The depot is empty. Every crate has been sent." }
  if game.held_for is some(least) {
    waiting =
      game.haulage.trips.count(trip => trip.is_parked()).with_noun("truck waits", "trucks wait")
    sought = least.with_noun("crate", "crates")
    return "{waiting}. No road was found that will bear {sought} and the trip home."
  }

  sent = game.last_sent else return "The trucks are being loaded."
  load = "{sent.crates.with_noun("crate", "crates")} to {game.sites[sent.village].name}"
  weakest = sent.weakest_ice else return "Sent {load}, all the way by land."
  "Sent {load}: {tonnes(sent.kilograms)}, over ice that bears {tonnes(weakest)}."
}

// `par` is how the foreman does when he's left alone. Hard nights count for more than any crates.
pub fn verdict(score: Score, par: Score, supply: Int) -> Text {
  outcome = if score == par {
    "You matched the foreman."
  } else if (-score.hard_nights, score.crates) > (-par.hard_nights, par.crates) {
    "You beat the foreman."
  } else {
    "The foreman did better."
  }

  hardship = if score.hard_nights == 0 {
    "Nobody went without. There were no hard nights"
  } else {
    "The villages had {score.hard_nights.with_noun("hard night", "hard nights")}"
  }

  share = if score.crates == supply { "All" } else { "{score.crates} of" }
  "{outcome} {hardship}, {compared(score.hard_nights, par.hard_nights)} when he works alone. "
    + "{share} {supply} crates got through, {compared(score.crates, par.crates)} he delivers."
}

fn compared(count: Int, par: Int) -> Text {
  if count == par { return "the same as" }
  if count > par { "{count - par} more than" } else { "{par - count} fewer than" }
}

expect [0, 999, 12_399].map(kilograms => tonnes(kilograms)) == ["0.0 t", "0.9 t", "12.3 t"]
expect celsius(-5) == "−5 °C" and celsius(0) == "0 °C"
