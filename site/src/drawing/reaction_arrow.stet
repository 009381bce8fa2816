// The force that a support gives, as an arrow under it. A force of nothing has none.
import ../bench
import ../statics/beam { Support }
import ./frame { Point }
import ./scene { Scene, reaction_bottom, reaction_top }
import ./shapes { arrow, reaction_thickness }

pub view ReactionArrow(scene: Scene, support: Support) {
  reactions = bench.analysis.reactions

  if reactions.at(support).numerator == 0 { return }

  x = scene.reaction_x(bench.beam, support)
  (tail, tip) = if reactions.pulls_down(support) {
    (reaction_top, reaction_bottom)
  } else {
    (reaction_bottom, reaction_top)
  }

  <polygon points={arrow(Point { x, y: tail }, tip, reaction_thickness)}/>
}
