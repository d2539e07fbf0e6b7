// Keyboard shortcuts.
import widgets/shortcuts { Command }
import ./help
import ./modes/drafting
import ./modes/player
import ./navigation
import ./saved

type Action = undo | redo | help | next_step | previous_step | turn | flip | remove | let_go

const everywhere: List<Command<Action>> = [
  Command { id: :undo, label: "Undo", keys: "mod+z" },
  Command { id: :redo, label: "Redo", keys: "mod+shift+z" },
  Command { id: :help, label: "Help", keys: "?" },
]

const in_procedures: List<Command<Action>> = [
  Command { id: :next_step, label: "Procedures: next step", keys: "j" },
  Command { id: :previous_step, label: "Procedures: previous step", keys: "k" },
]

const in_draw: List<Command<Action>> = [
  Command { id: :turn, label: "Draw: turn the part", keys: "r" },
  Command { id: :flip, label: "Draw: reverse the part", keys: "f" },
  Command { id: :remove, label: "Draw: remove the part or pipe", keys: "delete" },
  Command { id: :let_go, label: "Draw: let go", keys: "escape" },
]

const all_commands = everywhere + in_procedures + in_draw

var listener = shortcuts.Listener()

live commands = match navigation.mode {
  :procedures => in_procedures + everywhere
  :draw => in_draw + everywhere
  else => everywhere
}

pub fn press(event: KeyEvent) {
  match @listener.press(event, @commands) else return {
    :undo => saved.undo()
    :redo => saved.redo()
    :help => help.show()
    :next_step => player.go_to(player.stage + 1)
    :previous_step => player.go_to(player.stage - 1)
    :turn => drafting.turn()
    :flip => drafting.flip()
    :remove => drafting.remove()
    :let_go => drafting.select(:nothing)
  }
}

pub view KeyList() { <shortcuts.Sheet commands={all_commands}/> }
