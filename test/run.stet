// Plays the built program, PROGRAM, on a terminal of its own. The first run goes through every
// scale, and about forty times as far as a person could, with keys that come from the replacement
// rule alone. The second is stopped from outside, and so is a practice that goes as far as the
// first. The last is a practice in which digits shift between the top scale and the bottom.
import exec
import net
import settings
import tasks
import extra/tui

const top_scale = 9

// The terminal's buffers are small, so the screen is read after this many keys.
const keys_at_once = 100

// The terminal hands over about 4,000 keys at a time, so these take more than one turn.
const flood_size = 5000

type Player { terminal: net.ConnId, screen: tui.Pane, distance: Int = 0 }

fn replace_letters(letters: Str, rounds: Int) -> Text {
  var current: Text = letters
  for _ in 0..rounds {
    current = current.char_list().map(letter => if letter == 'l' { "ls" } else { "l" }).join("")
  }

  current
}

// Plays the program's output on a terminal emulator, until that shows `text`.
fn Player.wait_for(edit self, text: Str) {
  while not @screen.frame(0).text().contains(text) {
    output = tasks.limit_waits(10s, () => @terminal.next()) catch _ { none }
    _ = @screen.push(output else panic("it didn't show {text}, but {@screen.frame(0).text()}"))
  }
}

fn Player.hop(edit self, keys: Str, scale: Int) {
  for start in 0..keys.size by keys_at_once {
    batch = keys[start..min(start + keys_at_once, keys.size)]
    @terminal.add(batch.bytes)
    @distance += replace_letters(batch, scale).size
    @wait_for("Distance {@distance.with_commas()}")
  }
}

// Waits until the game takes keys again, and reads what it draws meanwhile.
fn Player.take_a_moment(edit self) {
  end = Clock.monotonic() + 1500ms
  while Clock.monotonic() < end {
    output = tasks.limit_waits(100ms, () => @terminal.next()) catch _ { none }
    if output is some(bytes) { _ = @screen.push(bytes) }
  }
}

// Stops the program for two seconds, and types these keys meanwhile.
fn Player.freeze(edit self, child: exec.Child, keys: Str) {
  if Exec.signal(child, :stop, false) is not :done { panic("it can't be stopped") }
  _ = tasks.sleep(1s)
  @terminal.add(keys.bytes)
  _ = tasks.sleep(1s)
  if Exec.signal(child, :cont, false) is not :done { panic("it can't be continued") }
}

fn main() {
  program = settings.program("PROGRAM") else panic("PROGRAM isn't set")
  options = exec.Start {
    input: :terminal,
    output: :terminal,
    rows: 24,
    columns: 80,
    input_permit: exec.any_input(),
  }

  :started(child) = exec.start(program, options) else panic("it didn't start")
  terminal = Exec.stream(child, :input) else panic("it has no terminal")
  var player = Player { terminal, screen: tui.Pane.new(80, 24, 0) }
  player.wait_for("Enter start")
  player.terminal.add("\r".bytes)

  // The first 233 groups of any scale are the first 144 of the next.
  path = replace_letters("l", 19)
  player.hop(path[..144], 0)
  for scale in 0..top_scale {
    player.hop(path[144..233], scale)
    player.terminal.add(" ".bytes)
  }

  player.hop(path[144..], top_scale)
  for text in [
    "The tide caught you at scale 9.",
    "0        233      233         0",
    "9    821,094   10,802         0",
    "Total    832,040   11,747         0",
  ] {
    player.wait_for(text)
  }

  player.take_a_moment()
  player.terminal.add("\rlsllslsll ".bytes)
  player.wait_for("Shifting up")
  player.freeze(child, "lls")
  player.wait_for("Paused")
  player.freeze(child, "\r{"l".repeat(flood_size)}")
  player.wait_for("Distance 9")
  player.take_a_moment()
  player.terminal.add("s".bytes)
  for text in ["Distance 10", "Lives ♥♥♥♥♥", "[1]"] { player.wait_for(text) }
  player.terminal.add("q".bytes)
  player.take_a_moment()
  player.terminal.add("0{" ".repeat(top_scale)}".bytes)
  player.distance = 0
  player.hop(path, top_scale)
  player.terminal.add("s".bytes)
  player.wait_for("[L] → [L]S → [L]SL → [L]SLLS → [L]SLLSLSL → [L]SLLSLSLLSLLS")
  player.freeze(child, "q{"7".repeat(flood_size)}q")
  for text in [
    "You practiced from scale 0.",
    "Total    832,040   10,946         1",
    "Most in a row: 10,946",
  ] {
    player.wait_for(text)
  }

  // Each 9 comes one tile into a group, so it waits for as long as a shift can.
  player.take_a_moment()
  player.terminal.add("0".bytes)
  player.distance = 0
  for letter in path[..13].chars {
    keys = replace_letters("{letter}", top_scale)
    player.terminal.add("0".bytes)
    player.hop(keys[..1], 0)
    player.terminal.add("9".bytes)
    player.wait_for("Shifting up to scale 9")
    player.hop(keys[1..], 0)
    player.wait_for("[9]")
  }

  player.hop(path[13..], top_scale)
  player.terminal.add("q".bytes)
  for text in [
    "0        987      987         0",
    "9    831,053   10,933         0",
    "Most in a row: 11,920",
  ] {
    player.wait_for(text)
  }

  player.take_a_moment()
  player.terminal.add("q".bytes)

  // Read to the end, since it can't end while the terminal's buffer is full.
  while tasks.limit_waits(10s, () => player.terminal.next()) is not none {}
  if not exec.wait_for_end(child) is :exited(0) { panic("it didn't end cleanly") }
}
