import site
import widgets/tooltips
import ./drawing/stone { StonePaints }
import ./journey
import ./rules/practice { stones }
import ./views/game { Game }
import ./views/picker { Picker }

const config = site.Config { base: "./" }

view Layout(children: view()) {
  <div class="page dark">
    <header>
      <h1>"The Broken Ogham Stone"</h1>
      <Picker current={journey.number}/>
    </header>
    children()
    <StonePaints/>
    <tooltips.Tooltips/>
  </div>
}

// The query alone says which stone is open, so every path has this one screen.
view Home() at else in Layout {
  <PracticeStone key={journey.number} number={journey.number}/>
}

view PracticeStone(number: Int) {
  live puzzle = stones[number - 1]
  live unfound = @puzzle.answers.size - journey.progress.count_found(@puzzle)

  <title>"{@puzzle.title} · The Broken Ogham Stone"</title>
  <Game puzzle={@puzzle} on.restore={journey.record(value)}>
    if journey.progress.next_broken(stones, number) is some(next) {
      <a class="button primary" href="?stone={next}">"Next stone"</a>
    } else {
      <span>"All {stones.size} stones are standing."</span>
    }
    if @unfound > 0 { <span>"It has another answer, too."</span> }
  </Game>
}
