// The keys, and the sheet that lists them.
import icons { Icon }
import widgets/dialog
import widgets/shortcuts { Command }
import ../session
import ./screen

type Action = arrow(right: Int, up: Int) | tilt(Int) | turn(Int) | deepen(Int) | freeze | tag | help

const commands: List<Command<Action>> = [
  Command { id: :arrow(0, 1), label: "Slide toward her head", keys: "up" },
  Command { id: :arrow(0, -1), label: "Slide toward her udder", keys: "down" },
  Command { id: :arrow(-1, 0), label: "Slide left", keys: "left" },
  Command { id: :arrow(1, 0), label: "Slide right", keys: "right" },
  Command { id: :tilt(2), label: "Tilt forward", keys: "w" },
  Command { id: :tilt(-2), label: "Tilt back", keys: "s" },
  Command { id: :turn(5), label: "Turn left", keys: "a" },
  Command { id: :turn(-5), label: "Turn right", keys: "d" },
  Command { id: :deepen(10), label: "Deeper", keys: "e" },
  Command { id: :deepen(-10), label: "Shallower", keys: "q" },
  Command { id: :freeze, label: "Freeze, or go live", keys: "f" },
  Command { id: :tag, label: "Tag at the crosshair", keys: "t" },
  Command { id: :help, label: "Show these keys", keys: "?" },
]

var listener = shortcuts.Listener()

pub fn handle(event: KeyEvent) {
  if session.is_lesson_over { return }
  pressed = @listener.press(event, commands) else return
  match pressed {
    :arrow(right, up) if session.is_frozen => screen.move_crosshair(F64(6 * right), F64(-6 * up))
    :arrow(right, up) => session.aim(session.goal.nudged(x: 3 * right, y: 3 * up))
    :tilt(degrees) => session.aim(session.goal.nudged(tilt: degrees))
    :turn(degrees) => session.aim(session.goal.nudged(turn: degrees))
    :deepen(millimetres) => session.aim(session.goal.nudged(depth: millimetres))
    :freeze => if not event.repeat { session.toggle_freeze() }
    :tag => if not event.repeat { screen.press() }
    :help => session.cover_screen(:keys)
  }
}

pub view KeyHelp() {
  <button class="ghost small wide-only" on.click={session.cover_screen(:keys)}>
    <Icon name={icons.keyboard}/>
    "Keys"
  </button>
  if session.cover == :keys {
    <dialog.Dialog aria-label="The keys" on.close={session.uncover_screen()}>
      <h2>"The keys"</h2>
      <p>"On a frozen image, the arrows move the crosshair instead."</p>
      <shortcuts.Sheet commands={commands}/>
      <footer><button on.click={session.uncover_screen()}>"Close"</button></footer>
    </dialog.Dialog>
  }
}
