// The fragments that have been stacked, and the grass at their foot.
import ../drawing/landscape { Tussock }
import ../play { play }
import ../steering { PieceList }
import ./piece { PieceRow }

pub view StandingStone(game: play) {
  <section class="stone" class.restored={game.is_restored}>
    <h2 class="sr-only">"The stone"</h2>
    <PieceList lists={game.lists} side={:stone}>
      view piece_row(piece) {
        <PieceRow game={game} piece={piece} is_stacked={true}/>
      }
    </PieceList>
    <div class="foot"><Tussock/></div>
    if game.shown.is_empty() {
      <p class="note">"Drag a fragment here to start the stone."</p>
    }
  </section>
}
