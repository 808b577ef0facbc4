// What a tap does while a fragment is held. Left alone, extra/sortable gives the fragment the place
// of whichever row was tapped, even on a button, or else the last place, which on the stone is the
// bottom. It has no call that puts a row down or lets it go, so this hears the tap first, and
// clicks the element that has the right effect.
import browser
import ../play { play, stack_list }

pub view SecondTap(game: play) {
  task listen {
    window.on_click(click => hear(click), capture: true)
    await until false
  }

  fn hear(click: browser.PointerEvent) {
    held = game.sorter.planned?.id else return
    target = click.target_element else return

    // Once the fragment has been let go, the click goes on to the button.
    if target.closest(".piece button") is not none { return let_go() }

    // A click that no pointer made has no height, and this file's own are among those.
    is_aimed = click.detail > 0 and target.closest(".lifted") is none
    if is_aimed and target.closest(".stone .sortable") is not none {
      click.stop_propagation()
      put_down(held, click.client_y)
    }
  }

  // The fragment goes under each one whose middle is above the tap.
  fn put_down(held: Int, y: F64) {
    above = document.query_selector_all(".stone .sortable-row:not(.lifted) .body").count(body => {
      box = body.get_bounding_client_rect()
      box.y + box.height / 2.0 < y
    })

    match game.sorter.rows(stack_list).get(above)?.number {
      some(number) if number == held => let_go()
      some(number) => Window.click_match("#piece-{number}", 0)
      none => Window.click_match(".stone .sortable", 0)
    }
  }
}

// A click outside both lists leaves the fragment where it was.
fn let_go() { Window.click_match(".field", 0) }
