import ../../editing/examples { bare, couple, load }
import ../../statics/beam { Beam }
import ../../statics/reactions { Reactions }
import ../../statics/samples { AnyBeam }
import ../crowds { Crowd, Width, scene_for }
import ../scene { beam_bottom, ruler_y }
import ./layout { Lettering }
import ./obstacles

fn words_on(beam: Beam, width: F64) -> Map<Subject, Words> {
  Lettering.of(scene_for(beam, width), Analysis.of(beam)).words
}

fn expect_clear_words(beam: Beam, width: F64) {
  scene = scene_for(beam, width)
  all = words_on(beam, width)
  [one, other] = all.map((_, words) => words.area()) else panic("there are always two")
  expect not Area { ..one, reach: one.reach * 0.999 }.touches(other)
  for _, words in all {
    (low, high) = (words.center - words.area().reach, words.center + words.area().reach)
    expect -0.01 <= low.x and high.x <= width + 0.01 and beam_bottom < low.y and high.y < ruler_y
    expect words.area().is_clear_of(obstacles.all(scene, beam)) and words.size >= 8.0
  }

  for support in beam.supports() {
    own = all[:force(support)]
    phrases = own.phrases().map(((phrase, _)) => phrase)
    expect phrases.any(phrase => phrase.ends_with("pulls down"))
      == Reactions.of(beam).pulls_down(support)
    expect phrases.has("light") == Reactions.of(beam).is_light(support)

    // They're right under their support and far from the other, or else they say whose they are.
    x = scene.frame.x(beam.position_of(support))
    is_alone = scene.frame.x(beam.b) - scene.frame.x(beam.a) >= 80.0
    expect support == :wall
      or phrases.has("{support.label}:")
      or ((own.center.x - x).abs() <= 20.0 and is_alone)
  }
}

test "the supports' words are whole, clear and plainly their own, on any beam" (
  crowd: Crowd,
  sample: AnyBeam,
  width: Width,
) {
  for beam in [crowd.beam(), sample.beam()] { expect_clear_words(beam, F64(width)) }
}

test "words that have no other room go above the ruler, at any width" {
  fence = Beam {
    ..bare,
    loads: [0, 120, 240, 360, 480, 600].map(cm => load(cm, -100)),
    couples: [60, 180, 420, 540].map(cm => couple(cm, -500)),
  }

  beam = each(
    fence,
    Beam { ..fence, b: 10 },
    Beam { ..fence, b: 310, couples: [] },
    Beam { ..fence, holding: :wall_at_right },
  )

  for width in 240..=1100 { expect_clear_words(beam, F64(width)) }
  expect words_on(beam, 240.0).all((_, words) => words.center.y > 265.0)
}
