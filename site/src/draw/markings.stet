// What the player is doing: the road that's being drawn, and the stretches that are picked or
// resting.
import gpu
import graphics { RenderPass }
import shading { Quad, Rgb, Vec2, abs, rgb, vec2, white }
import ../game { Game }
import ../survey { Piece }
import ./roadways { strength_color }
import ./scene { Scene }
import ../shapes { distance_to_segment }

// A line with round ends, or just the outline of one.
pub data Marking { from: Vec2, to: Vec2, color: Rgb, radius: F32, is_outline: Bool = false }

const dark_edge: Rgb = rgb(0.005, 0.015, 0.04)

// Ice is colored by the strength that it has now. What the crew can't manage yet is only outlined.
pub fn of_draft(game: Game, pieces: [Piece]) -> List<Marking> {
  affordable = game.affordable(pieces)
  List.filled_by(pieces.size, k => {
    color = match pieces[k].current {
      some(current) => strength_color(F32(game.haulage.lake.ice_over(current).strength) / 1000)
      none => rgb(0.35, 0.17, 0.06)
    }

    Marking {
      from: pieces[k].from,
      to: pieces[k].to,
      color,
      radius: 3.5,
      is_outline: k >= affordable,
    }
  })
}

// A red bar lies across each stretch that's resting.
pub fn barriers(game: Game) -> List<Marking> {
  game.haulage.stretches.filter(stretch => stretch.is_resting).map(stretch => {
    (from, to) = game.ends_of(stretch)
    (middle, across) = (from.mix(to, 0.5), (to - from).normalize_or_zero().perpendicular() * 12)
    Marking { from: middle - across, to: middle + across, color: rgb(1, 0.06, 0.04), radius: 2.8 }
  })
}

pub fn ring(from: Vec2, to: Vec2, radius: F32) -> Marking {
  Marking { from, to, color: white, radius, is_outline: true }
}

pub fn crosshair(at: Vec2) -> List<Marking> {
  [vec2(16, 0), vec2(0, 16)].list()
    .map(arm => Marking { from: at - arm, to: at + arm, color: white, radius: 1.5 })
}

pub fn draw(edit pass: RenderPass, markings: [Marking], scene: Scene) {
  pass.draw_quads(
    gpu.Buffer.of(markings),
    :alpha,
    // The nudge gives a direction to a marking that has no length.
    marking => Quad.stroke(marking.from, marking.to + 0.01, marking.radius + 5),
    (pixel, marking) => {
      solid = distance_to_segment(pixel.position_2d(), marking.from, marking.to) - marking.radius
      outside = if marking.is_outline { abs(solid) - 1 } else { solid }
      dark_edge.mix(marking.color, scene.coverage(outside)).with_alpha(scene.coverage(outside - 1))
    },
  )
}
