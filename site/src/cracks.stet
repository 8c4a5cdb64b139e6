// Cracks, which record where the ice has been strained. They stay until it melts.
import math { tau }
import shading { Vec2, direction, random }
import ./rules/trips { Leg }
import ./rules/weather { Tick }

// A truck that weighs less than this share of the ice's strength leaves no mark.
const harmless_strain: F32 = 0.55

// `reach` goes from its middle to one of its tips.
pub data Crack { at: Vec2, reach: Vec2, made: Tick }

// The crack that a truck has just left behind it, if any, on ice that now has this strength.
pub fn left_by(leg: Leg, from: Vec2, to: Vec2, strength: Size) -> Crack? {
  strain = F32(leg.kilograms()) / F32(strength)
  severity = (strain - harmless_strain) / (1 - harmless_strain)
  seed = (leg.arrives * 1000 + leg.stretch) * 4
  if random(seed) >= severity * 0.45 { return none }

  // Most are short, and now and then one runs far out across the lake.
  length = 10 + F32(leg.kilograms()) / 190 * random(seed + 1).powi(3)
  reach = direction(random(seed + 2) * tau) * length
  Crack { at: from.mix(to, random(seed + 3)) + reach * 0.5, reach, made: leg.arrives }
}
