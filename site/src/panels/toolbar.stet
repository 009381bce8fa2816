// The buttons at the top of the page.
import icons { Icon }
import widgets/menus { Menu, MenuItem }
import ../address
import ../bench
import ../editing/examples { Example }
import ../editing/puzzles { Puzzle }
import ../timeline

pub view Toolbar() {
  <div class="row toolbar">
    <Menu>
      view label() { "Examples" <Icon name={icons.chevron_down}/> }
      for example in Example.all {
        <MenuItem on.click={bench.open_example(example)}>{example.title}</MenuItem>
      }
    </Menu>
    <Menu class="primary">
      view label() { "Puzzles" <Icon name={icons.chevron_down}/> }
      for puzzle in Puzzle.all {
        <MenuItem on.click={bench.begin_puzzle(puzzle)}>{puzzle.card().title}</MenuItem>
      }
    </Menu>
    <button
      class="ghost icon"
      aria-label="Undo"
      data-tip="Undo"
      disabled={not timeline.can_undo}
      on.click={bench.step_back()}
    >
      <Icon name={icons.undo_2}/>
    </button>
    <button
      class="ghost icon"
      aria-label="Redo"
      data-tip="Redo"
      disabled={not timeline.can_redo}
      on.click={bench.step_forward()}
    >
      <Icon name={icons.redo_2}/>
    </button>
    <button
      class="ghost icon"
      aria-label="Copy a link"
      data-tip="Copy a link"
      on.click={address.copy_link()}
    >
      <Icon name={icons.link}/>
    </button>
  </div>
}
