import widgets/tooltips
import ./drawing/stone { StonePaints }
import ./rules/practice
import ./views/game { Game }

view Page() {
  <div class="page dark">
    <header><h1>"The Broken Ogham Stone"</h1></header>
    <Game puzzle={practice.stones[0]}/>
    <StonePaints/>
    <tooltips.Tooltips/>
  </div>
}
