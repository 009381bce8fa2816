import site
import widgets/toasts { ToastList }
import widgets/tooltips { Tooltips }
import ./commands
import ./drawing/sheet { Sheet }
import ./panels/balance { Balance }
import ./panels/editor { Editor }
import ./panels/formulas { Formulas }
import ./panels/guide { Guide }
import ./panels/puzzle_card { PuzzleCard }
import ./panels/results { Results }
import ./panels/toolbar { Toolbar }
import ./warnings { Offers }

const config = site.Config { base: "./" }

view Page() {
  <div class="page" on.keydown={commands.press(event)}>
    <header>
      <hgroup>
        <h1>"Beam Force Diagrams"</h1>
        <p>"Drag a support, an arrow or a corner, and watch the beam answer."</p>
      </hgroup>
      <Toolbar/>
    </header>
    <PuzzleCard/>
    <main>
      <section class="panel sheet" aria-label="Figures"><Sheet/></section>
      <aside><Results/><Editor/><Guide/></aside>
      <div class="working"><Formulas/><Balance/></div>
    </main>
    <Tooltips/>
    <ToastList id="toasts"/>
    <Offers/>
  </div>
}
