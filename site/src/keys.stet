// The whole game can be played from the keyboard.
import widgets/shortcuts { Command }
import ./hand
import ./play
import ./rules/plant { Plant }
import ./rules/tree { ShootId, trunk }
import ./sound

type Direction = up | down | left | right
type Action = look(Direction) | dab | carry | guard | cancel | pause | speed | mute

const commands: List<Command<Action>> = [
  Command { id: :look(:up), label: "Go up a fork", keys: "up" },
  Command { id: :look(:down), label: "Go down a fork", keys: "down" },
  Command { id: :look(:left), label: "The fork's left branch", keys: "left" },
  Command { id: :look(:right), label: "The fork's right branch", keys: "right" },
  Command { id: :dab, label: "Dab this branch", keys: "d" },
  Command { id: :carry, label: "Carry from here, then to here", keys: "c" },
  Command { id: :guard, label: "Guard the picked herd, or this one", keys: "g" },
  Command { id: :cancel, label: "Don't carry, or look away", keys: "escape" },
  Command { id: :pause, label: "Start or pause", keys: "p" },
  Command { id: :speed, label: "Double speed", keys: "f" },
  Command { id: :mute, label: "Sound", keys: "m" },
]

var listener = shortcuts.Listener()

pub fn press(event: KeyEvent) {
  chosen = @listener.press(event, commands) else return

  // A held key would spend all the scent, or switch something on and off.
  if event.repeat and chosen is not :look(_) { return }

  match chosen {
    :look(direction) =>
      hand.turn_to(neighbor(play.season.field.plant, hand.focus else trunk, direction))
    :dab => hand.dab(hand.focus)
    :carry => hand.carry(hand.focus)
    :guard => hand.guard(hand.focus)
    :cancel => hand.back_out()
    :pause => play.toggle()
    :speed => play.toggle_speed()
    :mute => sound.toggle()
  }
}

// Where an arrow key leads. The trunk has no neighbors, so there left and right climb its fork.
fn neighbor(ground: Plant, shoot: ShootId, direction: Direction) -> ShootId {
  (left, right) = tree.branches(if shoot == trunk { 0 } else { tree.fork_under(shoot) })
  match direction {
    :left => left
    :right => right
    :up => ground.fork_on(shoot).map(fork => tree.branches(fork).0) else shoot
    :down => if shoot == trunk { trunk } else { ground.tree.parent(shoot) }
  }
}

pub view KeyList() {
  <details class="keys">
    <summary>"Play by keyboard"</summary>
    <shortcuts.Sheet commands={commands}/>
  </details>
}
