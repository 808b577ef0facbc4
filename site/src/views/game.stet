// One stone, with everything that's needed to restore it.
import ../drawing/landscape { Landscape }
import ../play { play }
import ../rules/puzzle { Puzzle }
import ./field { Field }

pub view Game(puzzle: Puzzle) {
  live game = play(puzzle)

  <main>
    <Landscape is_sun_up={@game.is_restored}/>
    <Field game={@game}/>
  </main>
}
