// The picture of the beam, with its loads and its reactions.
import ../bench
import ../dragging
import ../probe
import ../statics/beam { Couple, PointLoad, Support }
import ../words/numbers
import ./curl { Curl }
import ./cut_marks { CutOnBeam }
import ./frame { Frame, Point }
import ./handle { Handle }
import ./lettering/layout { Lettering }
import ./lettering/words { Words }
import ./lettering/written { Labels, Written }
import ./pointing
import ./reaction_arrow { ReactionArrow }
import ./scene { Scene, beam_bottom, beam_top, height, ruler_y }
import ./shapes { arrow, couple_radius, ground_edge, ground_y, hatch_length }
import ./stack
import ./targets { Target }
import ./wall { Wall, WallReactions }

pub view BeamFigure(scene: Scene) {
  task aim_as_things_move {
    restart on scene, bench.beam

    _ = await Window.next_frame()
    pointing.aim(scene)
  }

  frame = scene.frame
  lettering = Lettering.of(scene, bench.analysis)

  <svg
    class="figure beam-figure"
    viewBox="0 0 {frame.width} {height}"
    role="group"
    aria-label="The beam"
    class.dragging={dragging.held_part is not none}
    // Having both of these makes the figure follow the pointer beyond its edges.
    on.pointerdown={
      probe.clear()
      pointing.pick_up(scene, event)
    }
    on.pointermove={
      dragging.follow(event)
      pointing.move(scene, event)
    }
    // A finger has this just before its press, in place of a move.
    on.pointerover={pointing.move(scene, event)}
    on.pointerleave={pointing.leave()}
    // The browser would move the focus to whatever is on top.
    on.mousedown.prevent={}
    on.pointerup={if dragging.is_held_by(event) { dragging.let_go() }}
    on.pointercancel={if dragging.is_held_by(event) { dragging.put_back() }}
  >
    <Ruler frame={frame}/>
    if not bench.beam.corners.is_empty() {
      <Handle part={:spread}><SpreadLoad scene={scene}/></Handle>
    }
    <rect
      class="beam"
      x={frame.left()}
      y={beam_top}
      width={frame.right() - frame.left()}
      height={beam_bottom - beam_top}
      rx="2"
    />
    for piece in stack.pieces(scene, bench.beam) key Target.of(piece) {
      match piece {
        :plus(ramp, center) => <Plus ramp={ramp} center={center}/>
        :support(:wall, x) => <Wall x={x}/>
        :support(support, x) => {
          <Reaction scene={scene} support={support} words={lettering.words[:force(support)]}/>
          <Handle part={:support(support)}><Trestle x={x} support={support}/></Handle>
        }
        :couple(i, couple) => <Handle part={:couple(i)}>
          <CoupleArrow scene={scene} couple={couple}/>
        </Handle>
        :load(i, load) => <Handle part={:load(i)}><LoadArrow scene={scene} load={load}/></Handle>
        :corner(i, center) => <Handle part={:corner(i)}>
          <g class="corner"><Knob center={center}/></g>
        </Handle>
      }
    }
    <Labels labels={lettering.labels}/>
    if bench.beam.has_wall() { <WallReactions scene={scene} words={lettering.words}/> }
    <HeldPosition frame={frame}/>
    <CutOnBeam frame={frame}/>
  </svg>
}

view Ruler(frame: Frame) {
  <g class="ruler" aria-hidden="true">
    <path d="M{frame.left()},{ruler_y} H{frame.right()}"/>
    for cm in frame.ticks() {
      <path d="M{frame.x(cm)},{ruler_y} v5"/>
      <text x={frame.x(cm)} y={ruler_y + 15.0}>"{numbers.meters(cm)} m"</text>
    }
  </g>
}

view HeldPosition(frame: Frame) {
  part = dragging.held_part else return
  cm = part.position(bench.beam)

  <g class="held-position" transform="translate({frame.x(cm)} {ruler_y})">
    <path d="M0,-3 l6,8 h-12 z"/>
    <rect x="-26" y="4" width="52" height="19" rx="6"/>
    <text y="14">"{numbers.meters(cm)} m"</text>
  </g>
}

view SpreadLoad(scene: Scene) {
  <polygon class="spread" points={scene.outline(bench.beam.corners)}/>
  for i, tail in scene.rain(bench.beam) key i {
    <polygon class="rain" points={arrow(tail, beam_top, shapes.rain_thickness)}/>
  }
}

view Plus(ramp: Size, center: Point) {
  arm = shapes.plus_radius / 2.0

  <g
    class="plus"
    class.hovered={pointing.hovered == Target.plus(ramp)}
    transform="translate({center.x} {center.y})"
  >
    <circle class="reach" r={shapes.plus_reach}/>
    <circle r={shapes.plus_radius} stroke-width={shapes.plus_stroke}/>
    <path d="M{-arm},0 H{arm} M0,{-arm} V{arm}" stroke-width={shapes.plus_stroke}/>
  </g>
}

view Knob(center: Point) {
  <circle class="reach" cx={center.x} cy={center.y} r={shapes.knob_reach}/>
  <circle
    class="knob"
    cx={center.x}
    cy={center.y}
    r={shapes.knob_radius}
    stroke-width={shapes.knob_stroke}
  />
}

// This can't be seen. It shows the hand where a press would take the line that it lies on.
view Shaft(from: Point, to: Point) {
  <line
    class="shaft"
    x1={from.x}
    y1={from.y}
    x2={to.x}
    y2={to.y}
    stroke-width={2.0 * shapes.line_reach}
  />
}

view LoadArrow(scene: Scene, load: PointLoad) {
  (tail, tip) = (scene.arrow_tail(load), scene.arrow_tip(load))

  <Shaft from={tail} to={tip}/>
  <polygon
    class="load"
    class.idle={load.force == 0}
    points={arrow(tail, tip.y, shapes.load_thickness)}
  />
  <Knob center={tail}/>
}

// The arrow passes its knob's side of the beam. A couple of nothing has no way to turn.
view CoupleArrow(scene: Scene, couple: Couple) {
  (center, knob) = (scene.couple_center(couple), scene.couple_knob(couple))
  way = if couple.torque < 0 { -1.0 } else { 1.0 }
  root = scene.stalk_root(couple)

  <g class="couple" class.idle={couple.torque == 0}>
    // This shows the hand as a shaft does, though it stops a pixel short on each side.
    <circle
      class="ring"
      cx={center.x}
      cy={center.y}
      r={couple_radius}
      stroke-width={2.0 * (shapes.line_reach - 1.0)}
    />
    <Shaft from={knob} to={root}/>
    <line class="stalk" x1={knob.x} y1={knob.y} x2={root.x} y2={root.y}/>
    <Curl
      center={center}
      radius={couple_radius}
      from={-50.0 * way}
      to={240.0 * way}
      has_head={couple.torque != 0}
    />
    <Knob center={knob}/>
  </g>
}

// A is drawn as a pin and B as a roller, as they are in a textbook.
view Trestle(x: F64, support: Support) {
  foot = if support == :a { shapes.pin_foot } else { shapes.roller_foot }
  hatching = [-16, -7, 2, 11, 20].map(top => "M{top},{ground_y} l{-hatch_length},{hatch_length}")

  <g
    class="trestle"
    class.pulls={bench.analysis.reactions.pulls_down(support)}
    class.is-light={bench.analysis.reactions.is_light(support)}
    transform="translate({x} {beam_bottom})"
  >
    <circle class="reach" cy={shapes.letter_y} r={shapes.letter_reach}/>
    <path class="body" d="M0,{shapes.apex_y} L{foot.x},{foot.y} H{-foot.x} Z"/>
    if support == :b {
      for wheel in [-10, 0, 10] {
        <circle class="body" cx={wheel} cy={(foot.y + ground_y) / 2.0} r="3"/>
      }
    }
    <path d="M{-ground_edge},{ground_y} H{ground_edge} {hatching.join(" ")}"/>
    <text y={if support == :a { shapes.pin_letter_y } else { shapes.roller_letter_y }}>
      {support.label}
    </text>
  </g>
}

view Reaction(scene: Scene, support: Support, words: Words) {
  <g
    class="reaction"
    class.pulls={bench.analysis.reactions.pulls_down(support)}
    class.is-light={bench.analysis.reactions.is_light(support)}
  >
    <ReactionArrow scene={scene} support={support}/>
    <Written words={words}/>
  </g>
}
