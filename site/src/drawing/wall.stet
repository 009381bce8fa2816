// A wall, with the force and the moment that it gives.
import ../bench
import ./curl { Curl }
import ./frame { Point }
import ./lettering/support_words { Subject }
import ./lettering/words { Words }
import ./lettering/written { Written }
import ./reaction_arrow { ReactionArrow }
import ./scene { Scene, beam_middle, inward }
import ./shapes { wall_half_height, wall_moment_radius, wall_thickness }

pub view Wall(x: F64) {
  <g
    class="wall"
    class.pulls={bench.analysis.reactions.pulls_down(:wall)}
    transform="translate({x} {beam_middle}) scale({inward(bench.beam)} 1)"
  >
    <rect
      x={-wall_thickness}
      y={-wall_half_height}
      width={wall_thickness}
      height={2.0 * wall_half_height}
    />
    for i in 0..7 {
      <path d="M0,{9.0 * F64(i) - 36.0} l{-wall_thickness},{wall_thickness}"/>
    }
    <path class="face" d="M0,{-wall_half_height} V{wall_half_height}"/>
  </g>
}

pub view WallReactions(scene: Scene, words: Map<Subject, Words>) {
  (beam, reactions) = (bench.beam, bench.analysis.reactions)
  moment = reactions.moment()
  face = Point { x: scene.support_x(beam, :wall), y: beam_middle }

  <g class="wall-force" class.pulls={reactions.pulls_down(:wall)}>
    <ReactionArrow scene={scene} support={:wall}/>
    <Written words={words[:force(:wall)]} is_strong={true}/>
  </g>
  <g class="wall-moment">
    if moment.numerator != 0 {
      facing = inward(beam).acos().to_degrees()
      sweep = 58.0 * F64(moment.numerator.sign())
      <Curl center={face} radius={wall_moment_radius} from={facing - sweep} to={facing + sweep}/>
    }
    <Written words={words[:wall_moment]} is_strong={true}/>
  </g>
}
