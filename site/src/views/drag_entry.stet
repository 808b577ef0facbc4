// extra/sortable expects a list to grow downward, but the stone grows upward. So when a dragged
// fragment first comes over the stone, its gap is placed among rows that the gap itself then lifts,
// and the next twitch of the pointer would move it. So this twitches it at once, by a pixel.
import browser
import ../play { play, stack_list }

pub view DragEntry(game: play) {
  var last_move: browser.PointerEvent? = none

  task follow_pointer {
    run while game.sorter.is_pressed

    @last_move = none
    window.on_pointermove(move => @last_move = move, capture: true)
    await until false
  }

  task aim_again {
    run while game.sorter.is_pressed and game.sorter.planned?.to.list == stack_list

    // By the next frame the gap has opened, and the move that opened it has been heard here.
    _ = await Window.next_frame()
    move = @last_move else return
    twitch = browser.PointerEvent(
      "pointermove",
      pointer_id: move.pointer_id,
      buttons: move.buttons,
      client_x: move.client_x + 1.0,
      client_y: move.client_y,
      bubbles: true,
    )
    _ = await document.body.dispatch_event(twitch)
  }
}
