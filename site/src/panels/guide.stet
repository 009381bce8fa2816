// What to look for in the figures, and how to work them.
import widgets/shortcuts { KeyCaps }

pub view Guide() {
  <section class="panel guide" aria-label="Guide">
    <h2>"What to watch for"</h2>
    <ul>
      <li>
        "The shear jumps at each point load, support and wall, and runs downhill under the spread load."
      </li>
      <li>
        "The moment jumps at a couple, and the shear doesn't. From left to right, a counterclockwise couple makes it drop."
      </li>
      <li>
        "The shear is the moment's slope, so the moment peaks where the shear is zero or changes sign, or else at a couple or a wall."
      </li>
      <li>"A wall gives a moment as well as a force, so the beam leaves it level."</li>
      <li>
        <b class="amber">"Amber"</b>
        " marks a light support, which carries at most a twentieth of what the other does."
      </li>
      <li>
        <b class="bend-sagging">"Sagging"</b>
        " stretches the beam's underside. "
        <b class="bend-arching">"Arching"</b>
        ", or hogging, stretches its top."
      </li>
    </ul>
    <h2>"Moving things"</h2>
    <ul>
      <li>
        "Drag a straight arrow up to make it heavier, or down through the beam to make it lift."
      </li>
      <li>"Drag a couple's knob up to turn it counterclockwise, or down for clockwise."</li>
      <li>"Pull a plus on the outline to make a corner, or drag the shading to slide it all."</li>
      <li>
        "Click a part, and the arrow keys move it. "
        <KeyCaps keys="delete"/>
        " removes it, and "
        <KeyCaps keys="mod+z"/>
        " undoes. A wall stays at its end."
      </li>
    </ul>
    <small class="muted">
      "The beam itself weighs nothing. Add its weight to the spread load."
    </small>
  </section>
}
