// Draws a mail program's controls with their badges, and then presses the keys in its arguments.

import keylabels { Badge, Control, Hints, Keyboard, Rect, Screen }

// A badge is its label between two brackets, so it has one cell of padding on either side.
const screen = Screen { ..Screen.of_cells(72, 8), badge_padding: 1 }

// Each control leaves this many cells before its name, where its badge will go.
const margin = 4

fn button(name: Str, x: Int, y: Int, importance: Int) -> Control {
  rect = Rect { x, y, width: margin + name.char_count(), height: 1 }
  Control { id: name, name, rect, importance }
}

fn mail_window() -> List<Control> {
  var controls = List<Control>(), x = 0
  for name in ["Compose", "Reply", "Reply All", "Forward", "Delete", "Help"] {
    controls.push(button(name, x, 0, 3))
    x += margin + name.char_count() + 1
  }

  for row, name in ["Inbox", "Starred", "Sent", "Drafts", "Archive", "Trash"] {
    controls.push(button(name, 0, 2 + row, 2))
  }

  // The last one is scrolled out of sight, so it gets no label.
  subjects = [
    "Lunch on Friday?", "Lease renewal", "Library books due", "Ski trip photos", "Invoice 1042",
    "Lost keys", "Welcome",
  ]
  for row, subject in subjects { controls.push(button(subject, 17, 2 + row, 1)) }
  controls
}

fn draw(controls: [Control], badges: [Badge]) {
  var rows = List.filled(screen.viewport.height, List.filled(screen.viewport.width, Char(' ')))
  for control in controls {
    if control.rect.y < rows.size {
      write(edit rows[control.rect.y], control.rect.x + margin, control.name)
    }
  }

  for badge in badges {
    write(edit rows[badge.rect.y], badge.rect.x, "[{badge.label}]")
  }

  for row in rows { Console.print(row.map(cell => "{cell}").join("").trim_end()) }
}

fn write(edit row: List<Char>, x: Int, text: Str) {
  for offset, cell in text.char_list() { row[x + offset] = cell }
}

fn run(keys: Str) {
  keyboard = Keyboard {
    ..Keyboard.easiest_first("fdslarictq"),
    reserved_keys: Set.of(['q']),
    reserved_labels: Map.of_pairs([("Help", "?")]),
  }

  controls = mail_window()
  var hints = Hints(controls, screen, keyboard)
  draw(controls, hints.badges())
  for key in keys.chars {
    Console.print("\n> {key}")
    match hints.press(key) {
      :narrowed(badges) => draw(controls, badges)
      :chosen(id) => {
        Console.print("You chose {id}")
        return
      }
      :unavailable(id) => Console.print("{id} isn't on the screen")
      :no_match => Console.print("No label goes on with that key")
    }
  }
}

fn main() { run(Env.args().map(arg => arg.utf8_lossy()).join("")) }
