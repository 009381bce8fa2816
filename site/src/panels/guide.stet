// What to look for in the figures, and how to work them.
import widgets/shortcuts { KeyCaps }

pub view Guide() {
  <section class="panel guide" aria-label="Guide">
    <h2>"What to watch for"</h2>
    <ul>
      <li>
        "The shear jumps at each point load and support, and runs downhill under the spread load."
      </li>
      <li>"The shear is the moment's slope, so the moment peaks where the shear changes sign."</li>
      <li>
        <b class="bend-sagging">"Sagging"</b>
        " stretches the beam's underside. "
        <b class="bend-arching">"Arching"</b>
        ", or hogging, stretches its top."
      </li>
    </ul>
    <h2>"Moving things"</h2>
    <ul>
      <li>"Drag an arrow up to make it heavier, or down through the beam to make it lift."</li>
      <li>"Pull a plus on the outline to make a corner, or drag the shading to slide it all."</li>
      <li>
        "Click a part, and the arrow keys move it. "
        <KeyCaps keys="delete"/>
        " removes it, and "
        <KeyCaps keys="mod+z"/>
        " undoes."
      </li>
    </ul>
    <small class="muted">
      "The beam itself weighs nothing. Add its weight to the spread load."
    </small>
  </section>
}
