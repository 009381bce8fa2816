// Makes a piece of the picture into something that can be picked up.
import ../bench
import ../editing/parts { Part }
import ./scene { Scene }

pub view Handle(part: Part, scene: Scene, children: view()) {
  <g
    class="handle"
    class.held={bench.held_part == part}
    role="img"
    aria-label={part.title()}
    on.pointerdown={bench.pick_up(part, bench.beam, scene, event)}
  >
    children()
  </g>
}
