// One fragment, in the tray or on the stone, with its buttons.
import icons { Icon }
import ../drawing/margin
import ../drawing/stone { FragmentPicture }
import ../play { play }
import ../rules/board { Piece, fragments_of }
import ../steering { id_of_piece }
import ../wording { describe_fragment }
import ./annotations { Annotations }

pub view PieceRow(game: play, piece: Piece, is_stacked: Bool) {
  live number = piece.number
  live is_spinning =
    game.just_turned == :piece(@number) or (is_stacked and game.just_turned == :stack)
  live position = game.shown.find_where(other => other.number == @number)

  <div
    id={id_of_piece(@number)}
    class="piece"
    class.stacked={is_stacked}
    class.settled={is_stacked and game.is_restored}
    class.hinted={game.hint?.subject() == @number}
    style.--lift={lift_under(game.board.stack, @number)}
  >
    // A new key starts the animation again at each turn.
    <div class="body" class.spinning={@is_spinning} key={piece.fragment}>
      <FragmentPicture fragment={piece.fragment} grain={@number}/>
      <span class="number" aria-hidden="true">{@number}</span>
    </div>
    <span class="sr-only">{describe_fragment(piece.fragment)}</span>
    if @position is some(position) {
      <div class="annotations">
        <Annotations stack={fragments_of(game.shown)} position={position}/>
      </div>
    }
    <PieceButtons game={game} number={@number} is_stacked={is_stacked}/>
  </div>
}

// This goes by the board and not by a drag in progress, so that rows stay still under the pointer.
pub fn lift_under(stack: [Piece], number: Int) -> Int {
  at = stack.find_where(piece => piece.number == number) else return 0
  if at == 0 { 0 } else { margin.lift(stack[at - 1].fragment, stack[at].fragment) }
}

view PieceButtons(game: play, number: Int, is_stacked: Bool) {
  // The piece is drawn afresh in the other list, so the focus has to be sent after it.
  fn send_across() {
    if is_stacked { game.take_off(number) } else { game.put_on_top(number) }
    Window.focus("send-{number}")
  }

  <div class="buttons">
    <button
      aria-label="Turn fragment {number} over"
      data-tip="Turn over"
      on.click={game.turn(number)}
    >
      <Icon name={icons.rotate_cw}/>
    </button>
    <button
      id="send-{number}"
      aria-label={
        if is_stacked { "Take fragment {number} off" } else { "Put fragment {number} on top" }
      }
      data-tip={if is_stacked { "Take off" } else { "Put on top" }}
      on.click={send_across()}
    >
      <Icon name={if is_stacked { icons.x } else { icons.arrow_right }}/>
    </button>
  </div>
}
