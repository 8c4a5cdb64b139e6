// How lake ice grows, wears and melts. Its strength is the most that it will bear, in kilograms.

// How fast the water runs beneath the ice. A current slows its growth and hastens its end.
pub const swiftest_current = 7
pub type Current = Int where 0 <= it <= swiftest_current

pub data Ice { strength: Size, current: Current }

// Snow keeps the cold out, so ice grows thicker where it has been plowed.
pub table Cover | most_strength: Int {
  snow          | 22_000
  plowed        | 30_000
}

// The strength that one crossing takes. Twice the weight does four times the harm.
pub fn wear(kilograms: Int) -> Size { kilograms * kilograms / 400_000 }

// The strength that so many degrees of thaw take.
pub fn Ice.melt(self, thaw: Int) -> Int { thaw * (4 + @current) }

// Water that's pumped onto a road freezes into a new layer, even where there's a current.
pub const flood_kilograms = 2000
pub const warmest_flood = -8

pub fn Ice.can_be_flooded(self, degrees: Int) -> Bool {
  degrees <= warmest_flood and 0 < @strength <= Cover.plowed.most_strength - flood_kilograms
}

// The ice after one tick of weather. Growth slows as it nears the most that it can reach.
pub fn Ice.weathered(self, cover: Cover, frost: Size, thaw: Size) -> Ice {
  claim result.current == @current
  claim result.strength >= @strength - @melt(thaw)
  claim if frost == 0 { result.strength == max(@strength - @melt(thaw), 0) }

  room = max(cover.most_strength - 2000 * @current - @strength, 0)
  growth = min(frost * room / 20_000, room)
  Ice { ..self, strength: max(@strength + growth - @melt(thaw), 0) }
}

expect wear(10_000) == 250 and wear(20_000) == 1000

test "frost thickens ice, most of all where it's plowed and the water is still" {
  (still, swift) = (Ice { strength: 10_000, current: 0 }, Ice { strength: 10_000, current: 5 })
  expect still.weathered(:plowed, 30, 0).strength == 10_030
  expect still.weathered(:snow, 30, 0).strength == 10_018
  expect swift.weathered(:plowed, 30, 0).strength == 10_015
}

test "a thaw takes more where there's a current, and stops at open water" {
  expect Ice { strength: 100, current: 0 }.weathered(:snow, 0, 10).strength == 60
  expect Ice { strength: 100, current: 7 }.weathered(:snow, 0, 10).strength == 0
}
