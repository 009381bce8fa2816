// The card that says how a puzzle is going.
import icons { Icon }
import ../bench
import ../editing/puzzles { Puzzle }

// All three messages take up room at once, so that the beam doesn't move under a drag.
pub view PuzzleCard() {
  puzzle = bench.puzzle else return
  card = puzzle.card()
  verdict = puzzle.judge(bench.analysis)

  <section class="panel puzzle puzzle-{verdict.name}" aria-label="Puzzle">
    <Icon name={if verdict == :solved { icons.circle_check } else { icons.puzzle }}/>
    <div class="words">
      <h2>{card.title}<small>" · {Int(puzzle) + 1} of {Puzzle.all.size}"</small></h2>
      <div class="messages" role="status">
        <p class.shown={verdict == :unsolved}>{card.goal}</p>
        <p class.shown={verdict == :solved}><b>"Solved. "</b>{card.lesson}</p>
        <p class.shown={verdict == :altered}>
          "That changes more than this puzzle allows. Undo it, or start over."
        </p>
      </div>
    </div>
    <div class="row">
      <button class="ghost" on.click={bench.begin_puzzle(puzzle)}>"Start over"</button>
      if Puzzle.all.get(Int(puzzle) + 1) is some(next) {
        <button class.primary={verdict == :solved} on.click={bench.begin_puzzle(next)}>
          "Next puzzle"
        </button>
      }
      <button class="ghost icon" aria-label="Leave the puzzles" on.click={bench.leave_puzzle()}>
        <Icon name={icons.x}/>
      </button>
    </div>
  </section>
}
