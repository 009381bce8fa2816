import site
import widgets/shortcuts { Command }
import widgets/toasts { ToastList }
import widgets/tooltips { Tooltips }
import ./bench
import ./drawing/sheet { Sheet }
import ./panels/balance { Balance }
import ./panels/editor { Editor }
import ./panels/formulas { Formulas }
import ./panels/guide { Guide }
import ./panels/puzzle_card { PuzzleCard }
import ./panels/results { Results }
import ./panels/toolbar { Toolbar }

const config = site.Config { base: "./" }

type Shortcut = undo | redo | cancel

const commands: List<Command<Shortcut>> = [
  Command { id: :undo, label: "Undo", keys: "mod+z" },
  Command { id: :redo, label: "Redo", keys: "mod+shift+z" },
  Command { id: :cancel, label: "Cancel a drag", keys: "escape" },
]

fn run(shortcut: Shortcut) {
  match shortcut {
    :undo => bench.step_back()
    :redo => bench.step_forward()
    :cancel => bench.put_back()
  }
}

view Page() {
  var listener = shortcuts.Listener()

  <div
    class="page"
    on.keydown={if @listener.press(event, commands) is some(shortcut) { run(shortcut) }}
  >
    <header>
      <hgroup>
        <h1>"Beam Force Diagrams"</h1>
        <p>"Drag a support, an arrow or a corner, and watch the beam answer."</p>
      </hgroup>
      <Toolbar/>
    </header>
    <PuzzleCard/>
    <main>
      <section class="panel sheet" aria-label="Figures"><Sheet/></section>
      <aside><Results/><Editor/><Guide/></aside>
      <div class="working"><Formulas/><Balance/></div>
    </main>
    <Tooltips/>
    <ToastList/>
  </div>
}
