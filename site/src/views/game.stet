// One stone, with everything that's needed to restore it.
import widgets/dialog
import ../drawing/landscape { Landscape }
import ../play { play }
import ../rules/puzzle { Puzzle }
import ../rules/restoration { Restoration }
import ./chart { Chart }
import ./close_button { CloseButton }
import ./field { Field }
import ./hint { scroll_to_hint }
import ./reading { Reading }
import ./toolbar { Toolbar }

// The board is saved under `name`. `children` say where to go next, and are shown once the stone is
// restored.
pub view Game(puzzle: Puzzle, name: Str, children: view(), on.restore: Restoration, on.hint) {
  live game = play(puzzle, name, on.restore: on.restore(value), on.hint: show_hint())
  var is_chart_open = false

  // A hint counts against the player, so it mustn't be left outside a window that scrolls.
  fn show_hint() {
    scroll_to_hint()
    on.hint()
  }

  <main>
    <section class="clue panel">
      <h2>{puzzle.title}</h2>
      <p class="riddle">
        "{puzzle.clue} "
        if puzzle.answers.first() is some(answer) { <small>"{answer.size} letters"</small> }
      </p>
      <div class="advice">
        <p class.unseen={@game.is_restored}>{puzzle.advice}</p>
        <p class.unseen={not @game.is_restored}>{puzzle.afterword}</p>
      </div>
    </section>
    <div class="hillside">
      <Landscape is_sun_up={@game.is_restored}/>
      <Field game={@game}><Toolbar game={@game} on.chart={@is_chart_open = true}/></Field>
    </div>
    <div class="desk panel">
      <Reading game={@game} puzzle={puzzle}/>
      if @game.is_restored { <div class="onward">children()</div> }
    </div>
    <section class="chart panel"><Chart groups={@game.groups}/></section>
    // A phone has no room for the chart, so there it comes down over the clue when it's asked for.
    if @is_chart_open {
      <dialog.Sheet
        side={:top}
        class="sheet"
        aria-label="The alphabet"
        on.close={@is_chart_open = false}
      >
        <div><Chart groups={@game.groups}/></div>
        <CloseButton on.close={@is_chart_open = false}/>
      </dialog.Sheet>
    }
  </main>
}
