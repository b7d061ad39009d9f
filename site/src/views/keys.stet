// The keyboard works one roof at a time.
import widgets/shortcuts { Command }
import ../rules/controls { End, Move }
import ./roof { move_name }

pub type Action = go_to(End) | nudge(Move)

fn nudge_key(move: Move, keys: shortcuts.Keys) -> Command<Action> {
  Command { id: Action.nudge(move), label: move_name(move), keys }
}

pub const commands: List<Command<Action>> = [
  Command { id: Action.go_to(:near), label: "Work the left dish", keys: "1" },
  Command { id: Action.go_to(:far), label: "Work the right dish", keys: "2" },
  nudge_key(:left, "left"),
  nudge_key(:right, "right"),
  nudge_key(:up, "up"),
  nudge_key(:down, "down"),
  nudge_key(:raise, "r"),
  nudge_key(:lower, "l"),
]
