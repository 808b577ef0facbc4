// The fragments that aren't on the stone.
import ../play { play }
import ../steering { PieceList }
import ./piece { PieceRow }

pub view Tray(game: play) {
  <section class="tray panel" class.faded={game.is_restored}>
    <h2 class="unseen-on-phone">"Fragments"</h2>
    <PieceList lists={game.lists} side={:tray}>
      view piece_row(piece) {
        <PieceRow game={game} piece={piece} is_stacked={false}/>
      }
    </PieceList>
    if game.board.tray.is_empty() { <p class="note">"They're all on the stone."</p> }
  </section>
}
