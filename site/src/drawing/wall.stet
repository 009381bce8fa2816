// A wall, with the force and the moment that it gives.
import ../bench
import ./curl { Curl }
import ./frame { Frame, Point }
import ./lettering/support_words { Words, Written }
import ./scene { Scene, beam_middle, inward, reaction_bottom, reaction_top }
import ./shapes { arrow, reaction_thickness, wall_half_height, wall_moment_radius, wall_thickness }

pub view Wall(frame: Frame) {
  x = frame.x(bench.beam.position_of(:wall))

  <g
    class="wall"
    class.pulls={bench.analysis.reactions.pulls_down(:wall)}
    transform="translate({x} {beam_middle}) scale({inward(bench.beam)} 1)"
  >
    <rect
      x={-wall_thickness}
      y={-wall_half_height}
      width={wall_thickness}
      height={2.0 * wall_half_height}
    />
    for i in 0..7 {
      <path d="M0,{9.0 * F64(i) - 36.0} l{-wall_thickness},{wall_thickness}"/>
    }
    <path class="face" d="M0,{-wall_half_height} V{wall_half_height}"/>
  </g>
}

pub view WallReactions(scene: Scene, force_words: Words, moment_words: Words) {
  (beam, reactions) = (bench.beam, bench.analysis.reactions)
  (force, moment) = (reactions.at(:wall), reactions.moment())
  pulls = reactions.pulls_down(:wall)
  face = Point { x: scene.frame.x(beam.position_of(:wall)), y: beam_middle }
  core = face.x - inward(beam) * wall_thickness / 2.0

  <g class="wall-force" class.pulls={pulls}>
    if pulls {
      <polygon
        points={arrow(Point { x: core, y: reaction_top }, reaction_bottom, reaction_thickness)}
      />
    } else if force.numerator > 0 {
      <polygon
        points={arrow(Point { x: core, y: reaction_bottom }, reaction_top, reaction_thickness)}
      />
    }
    <Written words={force_words}/>
  </g>
  <g class="wall-moment">
    if moment.numerator != 0 {
      facing = inward(beam).acos().to_degrees()
      sweep = 58.0 * F64(moment.numerator.sign())
      <Curl center={face} radius={wall_moment_radius} from={facing - sweep} to={facing + sweep}/>
    }
    <Written words={moment_words}/>
  </g>
}
