import widgets/shortcuts { Command }
import ./rules/town { Town, corner_letter, corner_name }

pub type Move = pick(Int) | complete | undo | clear | send | call_back

pub fn common() -> List<Command<Move>> {
  [
    Command { id: Move.complete, label: "Head home, or to the customer", keys: "." },
    Command { id: Move.undo, label: "Take back a street", keys: "backspace" },
    Command { id: Move.clear, label: "Clear the route", keys: "shift+backspace" },
    Command { id: Move.send, label: "Send the rider", keys: "shift+enter" },
    Command { id: Move.call_back, label: "Call the rider back", keys: "escape" },
  ]
}

// Each corner's letter rides to it. The map shows capitals, so Shift may be held.
pub fn commands(town: Town) -> List<Command<Move>> {
  var all = common()
  for corner in 1..town.corner_count {
    letter = corner_letter(corner).lower_ascii()
    for keys in [letter, "shift+{letter}"] {
      all.push(Command { id: Move.pick(corner), label: "Ride to {corner_name(corner)}", keys })
    }
  }

  all
}
