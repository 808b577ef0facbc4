// The state of one stone, and the moves that change it.
import storage
import extra/undo
import ./rules/arrangement { Arrangement }
import ./rules/board { Board, Piece, Place, fragments_of }
import ./rules/hints { Hint, next_hint }
import ./rules/puzzle { Puzzle }
import ./rules/restoration { Restoration }
import ./rules/stack { Verdict, groups_of, judge }
import ./steering { Move, steering }

// What the last move turned over, which is drawn spinning into place.
pub type Turned = nothing | piece(Int) | stack

// The board is saved in the browser under `name`, which no other stone may have. `on.restore` is
// called whenever a move leaves a stack that's accepted, and `on.hint` whenever asking shows a
// hint.
pub helper play(puzzle: Puzzle, name: Str, on.restore: Restoration, on.hint) {
  live saved =
    storage.slot("ogham-board/{name}", Arrangement(), on.outside_change: follow_other_tab())

  pub var board = @saved.value.board(puzzle.fragments)
  var history = undo.History<Board>.new()
  pub var just_turned = Turned.nothing
  pub var hint: Hint? = none

  pub live lists = steering(@board, on.move: move(value.number, value.to))

  // The stack as it will be if the piece that's being held is dropped where it is.
  pub live shown: List<Piece> = stack_after(@lists.planned, @board)
  pub live groups = groups_of(fragments_of(@shown))
  pub live verdict: Verdict = judge(fragments_of(@shown), puzzle.answers)

  // A stone isn't restored until its last piece has been let go of.
  pub live is_restored = @verdict == :accepted and @shown == @board.stack

  pub live can_undo = @history.can_undo()
  pub live can_redo = @history.can_redo()
  pub live is_untouched = @board == Board(puzzle.fragments)

  pub fn put_on_top(number: Int) { move(number, :in_stack(@board.stack.size)) }

  pub fn take_off(number: Int) { move(number, :in_tray(@board.tray.size)) }

  fn move(number: Int, to: Place) {
    @history.change(edit @board, it => it.move(number, to))
    settle(:nothing)
  }

  pub fn turn(number: Int) {
    @history.change(edit @board, it => it.turn(number))
    settle(:piece(number))
  }

  pub fn turn_stone() {
    @history.change(edit @board, it => it.turn_stack())
    settle(:stack)
  }

  pub fn start_over() {
    @history.change(edit @board, it => it = Board(puzzle.fragments))
    settle(:nothing)
  }

  pub fn undo_move() {
    @history.undo(edit @board)
    settle(:nothing)
  }

  pub fn redo_move() {
    @history.redo(edit @board)
    settle(:nothing)
  }

  pub fn ask_for_hint() {
    @hint = next_hint(@board, puzzle.answers)
    if @hint is not none { on.hint() }
  }

  // The history is cleared, or Undo would erase the other tab's moves.
  fn follow_other_tab() {
    @board = @saved.value.board(puzzle.fragments)
    @history.clear()
    @just_turned = :nothing
    update_hint()
  }

  // Every move ends here.
  fn settle(turned: Turned) {
    @saved.set(Arrangement.of(@board, puzzle.fragments))
    @just_turned = turned
    update_hint()
    restoration = Restoration.of(fragments_of(@board.stack), puzzle.answers) else return
    on.restore(restoration)
  }

  // A hint may take two moves to follow, so it stays until its piece has been dealt with.
  fn update_hint() {
    given = @hint else return
    next = next_hint(@board, puzzle.answers)
    @hint = if next is some(hint) and hint.subject() == given.subject() { hint } else { none }
  }
}

fn stack_after(planned: Move?, take board: Board) -> List<Piece> {
  if planned is some(move) { board.move(move.number, move.to) }
  board.stack
}
