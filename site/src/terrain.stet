// The lie of the land. The CPU and the GPU both use these formulas, so a road changes from land
// to ice just where the shore is drawn.
import shading { Vec2, abs, noise, random, saturate, smoothstep, vec2 }
import ./rules/ice { swiftest_current }

// The part of the country where roads can go. A unit is fifty meters.
pub const map_size: Vec2 = vec2(1600, 1000)
pub const units_per_kilometer = 20

// The nearest spot that's on the map.
pub fn on_map(at: Vec2) -> Vec2 { at.max(vec2(0, 0)).min(map_size) }

const percent_lake = 42

// Each seed looks at its own part of the same endless noise.
pub type Terrain { origin: Vec2, water_level: F32 = 0 }

// The water rises until it covers the same share of every map, which leaves room for the villages.
pub fn Terrain.new(seed: u16) -> Terrain {
  dry = Terrain { origin: vec2(random(2 * Int(seed)), random(2 * Int(seed) + 1)) * 200 }
  spots = List.filled_by(32 * 20, k => vec2(F32(k % 32) + 0.5, F32(k / 32) + 0.5) * 50)
  var heights = spots.map(spot => dry.height(spot))
  heights.sort_with((one, other) => one < other)
  Terrain { ..dry, water_level: heights[heights.size * percent_lake / 100] }
}

// Below 0.0 is lake. The country is a basin, so there's always water in the middle of it.
pub fn Terrain.height(self, at: Vec2) -> F32 {
  point = @origin + at / 185
  warped = point + vec2(noise(point * 0.9 + 17), noise(point * 0.9 + 43)) * 0.9
  from_middle = (at / map_size * 2 - 1).map(x => x * x).length()
  rough(warped) + 0.42 * smoothstep(0.25, 1.2, from_middle) - @water_level
}

pub fn Terrain.is_lake(self, at: Vec2) -> Bool { @height(at) < 0 }

// How fast the water runs, on the scale of ice.Current. Rivers wind through the lakes, under the
// ice, and here and there they slacken.
pub fn Terrain.current(self, at: Vec2) -> F32 {
  point = @origin + at / 240
  meander = noise(point + 71) * 0.8 + noise(point * 3.1 + 5) * 0.2
  river = smoothstep(0.13, 0, abs(meander - 0.5)) * smoothstep(0.22, 0.55, noise(point * 1.4 + 29))
  saturate(river * 0.85 + noise(point * 2.2 + 11) * 0.25) * F32(swiftest_current)
}

// How thickly the spruce grow, from 0.0 to 1.0. They keep off the beaches and the high ground.
pub fn Terrain.forest(self, at: Vec2) -> F32 {
  height = @height(at)
  stands = smoothstep(0.36, 0.58, rough(@origin + at / 130 + 91))
  stands * smoothstep(0.008, 0.03, height) * smoothstep(0.55, 0.3, height)
}

// Noise at four scales. Each is turned from the last, which hides the noise's grid.
pub fn rough(at: Vec2) -> F32 {
  noise(at) * 0.54
    + noise(at.rotate(vec2(1.7, 1.2))) * 0.28
    + noise(at.rotate(vec2(1.5, 4.1))) * 0.125
    + noise(at.rotate(vec2(-4.0, 9.0))) * 0.055
}

test "every country has plenty of lake and plenty of land" (seed: u16) {
  terrain = Terrain(seed)
  spots = List.filled_by(160, k => vec2(F32(k % 16) + 0.5, F32(k / 16) + 0.5) * 100)
  expect 24 < spots.count(spot => terrain.is_lake(spot)) < 120
}
