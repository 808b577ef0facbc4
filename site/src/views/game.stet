// One stone, with everything that's needed to restore it.
import widgets/shortcuts
import ../drawing/landscape { Landscape }
import ../play { play }
import ../rules/progress { Restoration }
import ../rules/puzzle { Puzzle }
import ./chart { Chart }
import ./field { Field }
import ./reading { Reading }
import ./toolbar { Command, Toolbar, keyed_commands }

// `children` say where to go next, and are shown once the stone is restored.
pub view Game(puzzle: Puzzle, children: view(), on.restore: Restoration) {
  live game = play(puzzle, on.restore: on.restore(value))
  var listener = shortcuts.Listener()

  fn run(command: Command) {
    match command {
      :undo => @game.undo_move()
      :redo => @game.redo_move()
      :turn_stone => @game.turn_stone()
      :start_over => @game.start_over()
      :hint => @game.ask_for_hint()
    }
  }

  <main on.keydown={if @listener.press(event, keyed_commands) is some(command) { run(command) }}>
    <section class="clue panel">
      <h2>{puzzle.title}</h2>
      <p class="riddle">
        "{puzzle.clue} "
        if puzzle.answers.first() is some(answer) { <small>"{answer.size} letters"</small> }
      </p>
      <div class="advice">
        <p class.unseen={@game.is_restored}>{puzzle.advice}</p>
        <p class.unseen={not @game.is_restored}>{puzzle.afterword}</p>
      </div>
    </section>
    <div class="hillside">
      <Landscape is_sun_up={@game.is_restored}/>
      <Field game={@game}><Toolbar game={@game} on.run={run(value)}/></Field>
    </div>
    <div class="desk panel">
      <Reading game={@game} puzzle={puzzle}/>
      if @game.is_restored { <div class="onward">children()</div> }
    </div>
    <section class="chart panel"><Chart groups={@game.groups}/></section>
  </main>
}
