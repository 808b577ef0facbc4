import icons { Icon }
import router
import site
import widgets/toasts
import widgets/tooltips
import ./drawing/stone { StonePaints }
import ./journey
import ./rules/gift
import ./rules/grades { Address }
import ./rules/practice { stones }
import ./rules/quarry { puzzle_at }
import ./views/game { Game }
import ./views/help { Help }
import ./views/picker { Picker }
import ./views/quarry_dialog { QuarryDialog }
import ./views/toolbar { hear_key }
import ./views/workshop { Workshop }
import ./wording { describe_finished }

const config = site.Config { base: "./" }

var is_carving = false
var is_in_quarry = false
var is_reading_help = false

live gift_code = router.query("gift")
live quarry_code = router.query("quarry")
live is_practicing = @gift_code is none and @quarry_code is none
live is_practice_over = journey.practice.first_broken(stones) is none

view Layout(children: view()) {
  <div class="page dark" on.keydown={hear_key(event)}>
    <header>
      <h1>"The Broken Ogham Stone"</h1>
      <Picker current={if @is_practicing { journey.practice_number } else { none }}/>
      <div class="actions">
        <button class="ghost" on.click={@is_reading_help = true}>
          <Icon name={icons.book_open}/><span class="unseen-on-phone">"How to play"</span>
        </button>
        <button
          class={if @is_practice_over { "primary" } else { "ghost" }}
          on.click={@is_in_quarry = true}
        >
          <Icon name={icons.pickaxe}/><span class="unseen-on-phone kept">"Quarry"</span>
        </button>
        <button on.click={@is_carving = true}>
          <Icon name={icons.hammer}/><span class="unseen-on-phone">"Carve your own"</span>
        </button>
      </div>
    </header>
    children()
    if @is_carving { <Workshop on.close={@is_carving = false}/> }
    if @is_in_quarry { <QuarryDialog on.close={@is_in_quarry = false}/> }
    if @is_reading_help { <Help on.close={@is_reading_help = false}/> }
    <StonePaints/>
    <toasts.ToastList/>
    <tooltips.Tooltips/>
  </div>
}

// The query alone says which stone is open, so every path has this one screen.
view Home() at else in Layout {
  if @gift_code is some(code) {
    <GiftStone key={code} code={code}/>
  } else if @quarry_code is some(code) {
    if Address.from_code(code) is some(address) {
      <QuarryStone key={address} address={address}/>
    } else {
      <NoSuchStone/>
    }
  } else {
    <PracticeStone key={journey.practice_number} number={journey.practice_number}/>
  }
}

view PracticeStone(number: Int) {
  live puzzle = stones[number - 1]
  live unfound = @puzzle.answers.size - journey.practice.count_found(@puzzle)

  <title>"{@puzzle.title} · The Broken Ogham Stone"</title>
  <Game
    puzzle={@puzzle}
    name="stone/{number}"
    on.restore={journey.note_practice_restored(value)}
    on.hint={}
  >
    if journey.practice.next_broken(stones, number) is some(next) {
      <a class="button primary" href="?stone={next}">"Next stone"</a>
    } else {
      <span>"All {stones.size} stones are standing."</span>
      <QuarryOffer/>
    }
    if @unfound > 0 { <span>"It has another answer, too."</span> }
  </Game>
}

view QuarryStone(address: Address) {
  live puzzle = puzzle_at(address)

  <title>"{@puzzle.title} · The Broken Ogham Stone"</title>
  <Game
    puzzle={@puzzle}
    name="quarry/{address.code()}"
    on.restore={journey.note_quarry_restored(address)}
    on.hint={journey.note_quarry_hint(address)}
  >
    if journey.quarry.next_broken(address.grade, address.number) is some(next) {
      <a class="button primary" href="?quarry={next.code()}">"Next stone"</a>
    } else {
      <span>{describe_finished(address.grade)}</span>
      <QuarryOffer/>
    }
  </Game>
}

view NoSuchStone() {
  <title>"No such stone · The Broken Ogham Stone"</title>
  <main class="lost panel">
    <p>"There's no such stone in the quarry."</p>
    <QuarryOffer/>
  </main>
}

view QuarryOffer() {
  <button class="primary" on.click={@is_in_quarry = true}>"Go to the quarry"</button>
}

view GiftStone(code: Text) {
  live puzzle = gift.from_code(code)?.puzzle()

  <title>"A stone for you · The Broken Ogham Stone"</title>
  if @puzzle is some(puzzle) {
    <Game puzzle={puzzle} name="gift/{code}" on.restore={} on.hint={}>
      <button class="primary" on.click={@is_carving = true}>"Carve one back"</button>
    </Game>
  } else {
    <main class="lost panel">
      <p>"This link is broken past mending. Part of it may have been lost when it was copied."</p>
      <a class="button primary" href="?stone=1">"Try a practice stone"</a>
    </main>
  }
}
