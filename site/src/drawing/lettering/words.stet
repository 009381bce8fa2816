// A few lines of text about a support.
import ../frame { Point }
import ./area { Area }
import ./text_sizes { line_height, phrase_width }

pub const flag = "pulls down"
pub const usual_size = 12.0

// Lines of phrases, in a font of `size` pixels. A name says whose they are, where their place
// doesn't.
pub data Words {
  lines: List<List<Text>>,
  center: Point,
  size: F64 = usual_size,
  name: Text? = none,
}

fn Words.written(self) -> List<List<Text>> {
  name = @name else return @lines
  first: List<Text> = ["{name}:"]
  [first + @lines[0]] + @lines[1..]
}

fn Words.width_of(self, line: [Text]) -> F64 { line.sum(phrase => phrase_width(phrase, @size)) }

pub fn Words.width(self) -> F64 { @written().map(line => @width_of(line)).max() else 0.0 }

pub fn Words.area(self) -> Area {
  Area { center: @center, reach: Point { x: @width(), y: F64(@lines.size) * line_height } / 2.0 }
}

// Each phrase and its middle. The flag is first, so that a screen reader begins with it.
pub fn Words.phrases(self) -> List<(Text, Point)> {
  var found = List<(Text, Point)>()
  for i, line in @written() {
    y = @center.y + (F64(i) - F64(@lines.size - 1) / 2.0) * line_height
    var x = @center.x - @width_of(line) / 2.0
    for phrase in line {
      width = phrase_width(phrase, @size)
      found.push((phrase, Point { x: x + width / 2.0, y }))
      x += width
    }
  }

  found.sorted_by(((phrase, _)) => phrase != flag)
}
