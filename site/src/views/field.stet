// The hillside, where the loose fragments lie and the stone is raised.
import ../drawing/shapes
import ../play { play }
import ./hint { HintBanner }
import ./piece { lift_under }
import ./standing_stone { StandingStone }
import ./tray { Tray }

// `children` go on the grass, under the stone.
pub view Field(game: play, children: view()) {
  // The styles scale the stone by these, so that it fits the window with every piece on it.
  live pieces = game.board.stack + game.board.tray
  live full_height = @pieces.sum(piece => shapes.height(piece.fragment))
  live stack_height = game.board.stack.sum(
    piece => shapes.height(piece.fragment) + lift_under(game.board.stack, piece.number)
  )

  <div
    class="field"
    style.--full-height={@full_height}
    style.--tallest={max(@full_height, @stack_height)}
    style.--pieces={@pieces.size}
  >
    <Tray game={game}/>
    <StandingStone game={game}/>
    <div class="tools">children()</div>
    <HintBanner hint={game.hint}/>
  </div>
}
