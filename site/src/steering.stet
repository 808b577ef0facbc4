// The two lists that fragments move between. They're extra/sortable's, and this file and
// steering.css have all that's done to steer it.
//
// The part expects a list to grow downward, and the stone grows upward. Left alone, it would:
//
// 1. Count places from the top, where a board counts them from the ground. See `move_of`.
// 2. Give a tapped fragment the place of whichever row is tapped next, or else the last place,
//    which on the stone is the bottom. The page goes by the tap's height. See `put_down`.
// 3. Take a tap on a row's button as a tap on that row. The page lets the held fragment go, so that
//    the button does what it says. See `hear`.
// 4. Open a drag's gap among rows that the gap itself then lifts, so that the pointer's next twitch
//    would move it. The page needs it to keep its place. See `aim_again`.
// 5. Let that gap flicker when it's held just between two places. See its one-pixel margin in
//    steering.css.
//
// The part has no call that puts a row down, lets it go or aims it again, so this sends it clicks
// and a pointer's move. That rests on things that its guide doesn't promise:
//
// - A click on a row gives the held one that row's place, a click on the rest of a list gives it
//   the last place, and a click outside the lists lets it go.
// - It hears a click after a listener that captures it on the window, and follows a pointermove
//   that a script made.
// - Its markup has the classes .sortable-row, .sortable-handle, .sortable-gap and .lifted.
//
// page_tests/tapping.tests and steadiness.tests check those, so watch them after an update to Stet.
//
// One case isn't mended. If a script calls `click()` on a fragment's button while another is held,
// that still puts the held one down. A finger or a mouse on the button lets it go.
import browser
import extra/sortable
import ./rules/board { Board, Piece, Place }

// These are from left to right, as the arrow keys expect.
pub table Side | label: Str {
  tray         | "the loose fragments"
  stone        | "the stone"
}

pub data Move { number: Int, to: Place }

// A row has to give this id to an element that's the size of its fragment's picture.
pub fn id_of_piece(number: Int) -> HtmlName { "piece-{number}" }

const stone_list = ".stone-list"

pub view PieceList(lists: steering, side: Side, piece_row: view(Piece)) {
  <sortable.Column
    board={lists.sorter}
    index={Int(side)}
    label={side.label}
    class="pieces {side.name}-list"
  >
    view row(piece) { piece_row(piece) }
  </sortable.Column>
}

// `on.move` is called once for each move, when the fragment is put down.
pub helper steering(board: Board, on.move: Move) {
  live lists = [board.tray, board.stack.reversed()]

  pub live sorter = sortable.board(
    @lists,
    piece => piece.number,
    piece => "fragment {piece.number}",
    on.move: on.move(move_of(value, board)),
  )

  // The move that there will be if the fragment that's held is put down where it is.
  pub live planned: Move? = @sorter.planned.map(move => move_of(move, board))

  task hear_clicks {
    window.on_click(click => hear(click), capture: true)
    await until false
  }

  fn hear(click: browser.PointerEvent) {
    held = @sorter.planned?.id else return
    target = click.target_element else return

    // Once the fragment has been let go, the click goes on to the button.
    if target.closest(".sortable-row button:not(.sortable-handle)") is not none { return let_go() }

    // A click that no pointer made has no height, and this file's own are among those.
    is_aimed = click.detail > 0 and target.closest(".lifted") is none
    if is_aimed and target.closest(stone_list) is not none {
      click.stop_propagation()
      put_down(held, click.client_y)
    }
  }

  // The fragment goes under each one whose middle is above the tap.
  fn put_down(held: Int, y: F64) {
    rows = @sorter.rows(Int(Side.stone))
    place = rows.count(piece => piece.number != held and middle_of(piece) < y)
    match rows.get(place)?.number {
      // It has that place already, so there's no move to make.
      some(number) if number == held => let_go()

      // A click on the row that has that place gives it to the held one.
      some(number) => Window.click_match("#{id_of_piece(number)}", 0)

      // It's loose, and goes under them all. No row has that place, but it's the list's last.
      none => Window.click_match(stone_list, 0)
    }
  }

  var last_move: browser.PointerEvent? = none

  task follow_pointer {
    run while @sorter.is_pressed

    @last_move = none
    window.on_pointermove(move => @last_move = move, capture: true)
    await until false
  }

  // When a drag first comes over the stone, this twitches the pointer at once, by a pixel.
  task aim_again {
    run while @sorter.is_pressed and @sorter.planned?.to.list == Int(Side.stone)

    // By the next frame the gap has opened, and the move that opened it has been heard here.
    _ = await Window.next_frame()
    move = @last_move else return
    twitch = browser.PointerEvent(
      "pointermove",
      pointer_id: move.pointer_id,
      buttons: move.buttons,
      client_x: move.client_x + 1.0,
      client_y: move.client_y,
      bubbles: true,
    )
    _ = await document.body.dispatch_event(twitch)
  }
}

fn move_of(move: sortable.Move<Int>, board: Board) -> Move {
  if move.to.list == Int(Side.tray) { return Move { number: move.id, to: :in_tray(move.to.index) } }
  others = board.stack.count(piece => piece.number != move.id)
  Move { number: move.id, to: :in_stack(others - move.to.index) }
}

// How far down the window the middle of a fragment is.
fn middle_of(piece: Piece) -> F64 {
  element = document.query_selector("#{id_of_piece(piece.number)}") else panic("a row has no id")
  box = element.get_bounding_client_rect()
  box.y + box.height / 2.0
}

fn let_go() { Window.click_match("body", 0) }
