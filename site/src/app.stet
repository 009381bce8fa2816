import ./drawing/sheet { Sheet }
import ./panels/results { Results }

view Page() {
  <div class="page">
    <header>
      <hgroup>
        <h1>"Beam Force Diagrams"</h1>
        <p>"Drag a support, an arrow or a corner, and watch the beam answer."</p>
      </hgroup>
    </header>
    <main>
      <section class="panel sheet" aria-label="Figures"><Sheet/></section>
      <aside><Results/></aside>
    </main>
  </div>
}
