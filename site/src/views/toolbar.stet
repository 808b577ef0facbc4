// The commands that apply to the whole board, as buttons and as keys.
import icons { Icon }
import widgets/shortcuts
import ../play { play }

pub table Command | label: Str       | keys: shortcuts.Keys {
  undo            | "Undo"           | "mod+z"
  redo            | "Redo"           | "mod+shift+z"
  turn_stone      | "Turn the stone" | "t"
  start_over      | "Start over"     | ""
  hint            | "Hint"           | "h"
}

pub const keyed_commands: List<shortcuts.Command<Command>> = Command.all.map(
  command => shortcuts.Command { id: command, label: command.label, keys: command.keys }
)

fn icon_of(command: Command) -> icons.Drawing {
  match command {
    :undo => icons.undo_2
    :redo => icons.redo_2
    :turn_stone => icons.refresh_cw
    :start_over => icons.eraser
    :hint => icons.lightbulb
  }
}

var listener = shortcuts.Listener()

// The commands whose keys have been pressed, until the open game's toolbar runs them.
var pressed: List<Command> = []

// The page's outermost element calls this, since only it hears a key wherever the focus is.
pub fn hear_key(key: KeyEvent) {
  if @listener.press(key, keyed_commands) is some(command) { @pressed.push(command) }
}

pub view Toolbar(game: play, on.chart) {
  fn is_possible(command: Command) -> Bool {
    match command {
      :undo => game.can_undo
      :redo => game.can_redo
      :turn_stone => not game.board.stack.is_empty()
      :start_over => not game.is_untouched
      :hint => not game.is_restored
    }
  }

  fn run(command: Command) {
    match command {
      :undo => game.undo_move()
      :redo => game.redo_move()
      :turn_stone => game.turn_stone()
      :start_over => game.start_over()
      :hint => game.ask_for_hint()
    }
  }

  task run_shortcuts {
    // Keys that were pressed while no game was open weren't meant for this one.
    @pressed.clear()
    loop {
      await until not @pressed.is_empty()
      run(@pressed.remove(0))
    }
  }

  <div class="toolbar">
    for command in Command.all {
      <button class="ghost" disabled={not is_possible(command)} on.click={run(command)}>
        <Icon name={icon_of(command)}/>
        {command.label}
      </button>
    }
    <button class="ghost open-chart" on.click={on.chart()}>
      <Icon name={icons.grid_3x3}/>"Chart"
    </button>
  </div>
}
