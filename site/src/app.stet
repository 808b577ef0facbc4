import icons { Icon }
import router
import site
import widgets/toasts
import widgets/tooltips
import ./drawing/stone { StonePaints }
import ./journey
import ./rules/gift
import ./rules/grades { Address }
import ./rules/practice { stones }
import ./rules/quarry { puzzle_at }
import ./views/game { Game }
import ./views/help { Help }
import ./views/picker { Picker }
import ./views/toolbar { hear_key }
import ./views/workshop { Workshop }

const config = site.Config { base: "./" }

var is_carving = false
var is_reading_help = false

live gift_code = router.query("gift")
live quarry_code = router.query("quarry")
live is_practicing = @gift_code is none and @quarry_code is none

view Layout(children: view()) {
  <div class="page dark" on.keydown={hear_key(event)}>
    <header>
      <h1>"The Broken Ogham Stone"</h1>
      <Picker current={if @is_practicing { journey.number } else { none }}/>
      <div class="actions">
        <button class="ghost" on.click={@is_reading_help = true}>
          <Icon name={icons.book_open}/><span>"How to play"</span>
        </button>
        <button on.click={@is_carving = true}>
          <Icon name={icons.hammer}/><span>"Carve your own"</span>
        </button>
      </div>
    </header>
    children()
    if @is_carving { <Workshop on.close={@is_carving = false}/> }
    if @is_reading_help { <Help on.close={@is_reading_help = false}/> }
    <StonePaints/>
    <toasts.ToastList/>
    <tooltips.Tooltips/>
  </div>
}

// The query alone says which stone is open, so every path has this one screen.
view Home() at else in Layout {
  if @gift_code is some(code) {
    <GiftStone key={code} code={code}/>
  } else if @quarry_code is some(code) {
    if Address.from_code(code) is some(address) {
      <QuarryStone key={address} address={address}/>
    } else {
      <NoSuchStone/>
    }
  } else {
    <PracticeStone key={journey.number} number={journey.number}/>
  }
}

view PracticeStone(number: Int) {
  live puzzle = stones[number - 1]
  live unfound = @puzzle.answers.size - journey.progress.count_found(@puzzle)

  <title>"{@puzzle.title} · The Broken Ogham Stone"</title>
  <Game puzzle={@puzzle} name="stone/{number}" on.restore={journey.record(value)}>
    if journey.progress.next_broken(stones, number) is some(next) {
      <a class="button primary" href="?stone={next}">"Next stone"</a>
    } else {
      <span>"All {stones.size} stones are standing."</span>
    }
    if @unfound > 0 { <span>"It has another answer, too."</span> }
  </Game>
}

view QuarryStone(address: Address) {
  live puzzle = puzzle_at(address)

  <title>"{@puzzle.title} · The Broken Ogham Stone"</title>
  <Game puzzle={@puzzle} name="quarry/{address.code()}" on.restore={}></Game>
}

view NoSuchStone() {
  <title>"No such stone · The Broken Ogham Stone"</title>
  <main class="lost panel">
    <p>"There's no such stone in the quarry."</p>
  </main>
}

view GiftStone(code: Text) {
  live puzzle = gift.from_code(code)?.puzzle()

  <title>"A stone for you · The Broken Ogham Stone"</title>
  if @puzzle is some(puzzle) {
    <Game puzzle={puzzle} name="gift/{code}" on.restore={}>
      <button class="primary" on.click={@is_carving = true}>"Carve one back"</button>
    </Game>
  } else {
    <main class="lost panel">
      <p>"This link is broken past mending. Part of it may have been lost when it was copied."</p>
      <a class="button primary" href="?stone=1">"Try a practice stone"</a>
    </main>
  }
}
