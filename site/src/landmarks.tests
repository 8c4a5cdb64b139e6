// Spots, lines and days that the tests of the game and of the page have in common.
import shading { vec2 }

pub type ThawDay = Int where 28 <= it <= 40

// ## Winter 1

pub const first_depot = vec2(190, 830)
pub const marten_cove = vec2(690, 310)
pub const on_a_land_road = vec2(401, 688)
pub const far_from_roads = vec2(1100, 400)

// On the first day these take 17 and 14 of the crew's 88 hours.
pub const north_road = [first_depot, vec2(190, 630)]
pub const farther_north = [vec2(190, 630), vec2(190, 530)]

// This takes 108 hours, which is more than the crew has on the first day.
pub const long_road = [first_depot, vec2(1390, 590)]

// This is all on land, so it can be laid on the last day.
pub const road_by_land = [first_depot, vec2(50, 625)]

// ## Winter 2

// The foreman has a road over that inlet, which has melted by day 36.
pub const across_the_inlet = [vec2(290, 750), vec2(530, 670)]

// ## Winter 24

// From the depot to Pike's Rest by land, past a road that has melted by day 36.
pub const past_a_melted_road = [vec2(310, 830), vec2(390, 510)]
