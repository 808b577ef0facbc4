// The hillside, where the loose fragments lie and the stone is raised.
import icons { Icon }
import ../drawing/landscape { Tussock }
import ../drawing/margin
import ../drawing/shapes
import ../drawing/stone { FragmentPicture }
import ../play { play }
import ../rules/board { Piece, fragments_of }
import ../steering { PieceList, id_of_piece }
import ../wording { describe_fragment, describe_hint }
import ./annotations { Annotations }

// `children` go on the grass, under the stone.
pub view Field(game: play, children: view()) {
  // The styles scale the stone by these, so that it fits the window with every piece on it.
  live pieces = game.board.stack + game.board.tray
  live full_height = @pieces.sum(piece => shapes.height(piece.fragment))
  live stack_height = game.board.stack.sum(
    piece => shapes.height(piece.fragment) + lift_under(game.board.stack, piece.number)
  )

  <div
    class="field"
    class.restored={game.is_restored}
    style.--full-height={@full_height}
    style.--tallest={max(@full_height, @stack_height)}
    style.--pieces={@pieces.size}
  >
    <section class="tray panel">
      <h2>"Fragments"</h2>
      <PieceList lists={game.lists} side={:tray}>
        view piece_row(piece) {
          <PieceRow game={game} piece={piece} is_stacked={false}/>
        }
      </PieceList>
      if game.board.tray.is_empty() { <p class="note">"They're all on the stone."</p> }
    </section>
    <section class="stone">
      <h2 class="sr-only">"The stone"</h2>
      <PieceList lists={game.lists} side={:stone}>
        view piece_row(piece) {
          <PieceRow game={game} piece={piece} is_stacked={true}/>
        }
      </PieceList>
      <div class="foot"><Tussock/></div>
      if game.shown.is_empty() {
        <p class="note">"Drag a fragment here to start the stone."</p>
      }
    </section>
    <div class="tools">children()</div>
    <div id="hint" class="hint" role="status">
      if game.hint is some(hint) { <p>{describe_hint(hint)}</p> }
    </div>
  </div>
}

view PieceRow(game: play, piece: Piece, is_stacked: Bool) {
  live number = piece.number
  live is_spinning =
    game.just_turned == :piece(@number) or (is_stacked and game.just_turned == :stack)
  live position = game.shown.find_where(other => other.number == @number)

  <div
    id={id_of_piece(@number)}
    class="piece"
    class.hinted={game.hint?.subject() == @number}
    style.--lift={lift_under(game.board.stack, @number)}
  >
    // A new key starts the animation again at each turn.
    <div class="body" class.spinning={@is_spinning} key={piece.fragment}>
      <FragmentPicture fragment={piece.fragment} grain={@number}/>
      <span class="number" aria-hidden="true">{@number}</span>
    </div>
    <span class="sr-only">{describe_fragment(piece.fragment)}</span>
    if @position is some(position) {
      <div class="annotations">
        <Annotations stack={fragments_of(game.shown)} position={position}/>
      </div>
    }
    <PieceButtons game={game} number={@number} is_stacked={is_stacked}/>
  </div>
}

// This goes by the board and not by a drag in progress, so that rows stay still under the pointer.
fn lift_under(stack: [Piece], number: Int) -> Int {
  at = stack.find_where(piece => piece.number == number) else return 0
  if at == 0 { 0 } else { margin.lift(stack[at - 1].fragment, stack[at].fragment) }
}

view PieceButtons(game: play, number: Int, is_stacked: Bool) {
  // The piece is drawn afresh in the other list, so the focus has to be sent after it.
  fn send_across() {
    if is_stacked { game.take_off(number) } else { game.put_on_top(number) }
    Window.focus("send-{number}")
  }

  <div class="buttons">
    <button
      aria-label="Turn fragment {number} over"
      data-tip="Turn over"
      on.click={game.turn(number)}
    >
      <Icon name={icons.rotate_cw}/>
    </button>
    <button
      id="send-{number}"
      aria-label={
        if is_stacked { "Take fragment {number} off" } else { "Put fragment {number} on top" }
      }
      data-tip={if is_stacked { "Take off" } else { "Put on top" }}
      on.click={send_across()}
    >
      <Icon name={if is_stacked { icons.x } else { icons.arrow_right }}/>
    </button>
  </div>
}
