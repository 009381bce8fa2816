// A curved arrow, which is how a couple or a wall's moment is drawn.
import ./frame { Point }
import ./shapes { curl_head_edge, curl_head_length, curl_rim, curl_stroke }

// The angles are in degrees, counterclockwise from the right, and the arrow runs from the first.
pub view Curl(center: Point, radius: F64, from: F64, to: F64, has_head: Bool = true) {
  way = if to > from { 1.0 } else { -1.0 }
  neck = if has_head { to - way * (curl_head_length / radius).to_degrees() } else { to }
  flags = "{if (neck - from).abs() > 180.0 { 1 } else { 0 }} {if to > from { 0 } else { 1 }}"
  (start, end) = (around(center, radius, from), around(center, radius, neck))
  head = [(radius + curl_head_edge, neck), (radius, to), (radius - curl_head_edge, neck)]
  arc = "M {start.pair()} A {radius} {radius} 0 {flags} {end.pair()}"

  <path class="rim" d={arc} stroke-width={curl_rim}/>
  <path class="arc" d={arc} stroke-width={curl_stroke}/>
  if has_head {
    <polygon
      class="head"
      points={head.map(((reach, angle)) => around(center, reach, angle).pair()).join(" ")}
    />
  }
}

fn around(center: Point, radius: F64, degrees: F64) -> Point {
  center + Point { x: degrees.to_radians().cos(), y: -degrees.to_radians().sin() } * radius
}
