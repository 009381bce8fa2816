// All that's written in the beam's figure, and the order in which it gets its place.
import ../../statics/analysis { Analysis }
import ../scene { Scene }
import ./area { Area }
import ./corner_labels
import ./label { Label }
import ./load_labels
import ./obstacles
import ./support_words { Subject }
import ./words { Words }

pub data Lettering { words: Map<Subject, Words>, labels: List<Label> }

pub fn Lettering.of(scene: Scene, analysis: Analysis) -> Lettering {
  beam = analysis.beam
  drawn = obstacles.all(scene, beam)

  // 1. This is a trial, which finds where the loads' and the couples' labels would like to be.
  wanted = areas(load_labels.placed(scene, beam, drawn, []))

  // 2. The supports' words have first choice, but leave those places free if that costs little.
  words = support_words.placed(scene, analysis, drawn, wanted)

  // 3. The loads' and the couples' labels take their real places, around the words.
  of_loads = load_labels.placed(scene, beam, drawn, words.map((_, each) => each.area()))

  // 4. The corners' labels get the room that's left.
  of_corners = corner_labels.placed(scene, beam, areas(of_loads))
  Lettering { words, labels: of_loads + of_corners }
}

fn areas(labels: [Label]) -> List<Area> { labels.map(label => label.area()) }
