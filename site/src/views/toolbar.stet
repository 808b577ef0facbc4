// The commands that apply to the whole board, as buttons and as keys.
import icons { Icon }
import widgets/shortcuts
import ../play { play }

pub table Command | label: Str       | keys: shortcuts.Keys {
  undo            | "Undo"           | "mod+z"
  redo            | "Redo"           | "mod+shift+z"
  turn_stone      | "Turn the stone" | "t"
  start_over      | "Start over"     | ""
  hint            | "Hint"           | "h"
}

pub const keyed_commands: List<shortcuts.Command<Command>> = Command.all.map(
  command => shortcuts.Command { id: command, label: command.label, keys: command.keys }
)

fn icon_of(command: Command) -> icons.Drawing {
  match command {
    :undo => icons.undo_2
    :redo => icons.redo_2
    :turn_stone => icons.refresh_cw
    :start_over => icons.eraser
    :hint => icons.lightbulb
  }
}

pub view Toolbar(game: play, on.run: Command) {
  fn is_possible(command: Command) -> Bool {
    match command {
      :undo => game.can_undo
      :redo => game.can_redo
      :turn_stone => not game.board.stack.is_empty()
      :start_over => not game.is_untouched
      :hint => not game.is_restored
    }
  }

  <div class="toolbar">
    for command in Command.all {
      <button class="ghost" disabled={not is_possible(command)} on.click={on.run(command)}>
        <Icon name={icon_of(command)}/>
        {command.label}
      </button>
    }
  </div>
}
