// The open lake, away from any road. Its ice lies under snow, and only differs by the current.
import ./changes
import ./ice { Current, Ice, swiftest_current }
import ./weather { Tick, Weather }

// `strengths` has an entry for each Current.
pub type Lake { strengths: List<Size> } where strengths.size == swiftest_current + 1

// The lake as the winter begins.
pub fn Lake.new() -> Lake {
  Lake { strengths: List.filled_by(swiftest_current + 1, current => 12_500 - 700 * current) }
}

// A lake that's equally strong everywhere.
pub fn Lake.even(strength: Size) -> Lake {
  Lake { strengths: List.filled(swiftest_current + 1, strength) }
}

pub fn Lake.ice_over(self, current: Current) -> Ice {
  claim result.current == current

  Ice { strength: @strengths[current], current }
}

pub fn Lake.is_open_water(self) -> Bool { @strengths.all(strength => strength == 0) }

// The lake after the weather of this tick.
pub fn Lake.weathered(self, weather: Weather, tick: Tick) -> Lake {
  require tick > 0
  claim every current: Current {
    result.ice_over(current).strength == changes.weathered(
      @ice_over(current).strength,
      current,
      22_000,
      weather.degrees_at(tick),
      tick,
    )
  }

  (frost, thaw) = (weather.frost_at(tick), weather.thaw_between(tick - 1, tick))
  Lake {
    strengths: List.filled_by(swiftest_current + 1, current => {
      @ice_over(Current(current)).weathered(:snow, frost, thaw).strength
    }),
  }
}

expect [0, 1, 7].map(current => Lake().ice_over(Current(current)).strength)
  == [12_500, 11_800, 7600]

expect Lake.even(0).is_open_water()
expect not Lake { strengths: [1, 0, 0, 0, 0, 0, 0, 0] }.is_open_water()
