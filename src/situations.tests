// What the tests with generated inputs draw from: the states that a game can be in, the ways that
// it can end, the keys, and what can come between two keys.
import ./game { Game }
import ./run { Scale }

pub type State = hopping | dazed | paused | on_results | before_next_run
pub type UnfinishedState = State where it is :hopping | :dazed | :paused

// Returns the keys that take a game that's hopping to this state.
fn keys_to(state: State, game: Game) -> Text {
  match state {
    :hopping => ""
    :dazed => game.wrong_key()
    :paused => "p"
    :on_results => "q"
    :before_next_run => "q\r"
  }
}

fn hopping_game(scale: Scale, is_practice: Bool) -> Game {
  var game = if is_practice { Game.practicing(scale) } else { Game.at(scale) }
  _ = game.hop()
  game
}

// Returns a run or a practice that has reached this state, and then stood still for 50 ms for each
// of `wait`, up to a little longer than the tide takes.
pub fn game_in_state(scale: Scale, is_practice: Bool, state: State, wait: u8 = 0) -> Game {
  var game = hopping_game(scale, is_practice)
  keys = keys_to(state, game)
  _ = if state is :on_results { game.press(keys) } else { game.press_waiting_after_q(keys) }
  _ = game.wait(50ms * (Int(wait) % 110))
  game
}

pub type End = tide | last_stumble | q(UnfinishedState) | q_in_practice(UnfinishedState)

// Returns a game that has just ended, with no frame drawn since, and what its results will say.
pub fn game_ended_by(end: End, scale: Scale) -> (Game, Text) {
  var game = hopping_game(scale, end is :q_in_practice(_))
  match end {
    :tide => {
      _ = game.wait(game.app.run.lead - 100ms)
      game.session.advance(100ms)
      (game, "The tide caught you at scale {scale}.")
    }
    :last_stumble => {
      while game.app.run.lives > 1 {
        _ = game.stumble()
        _ = game.hop()
      }

      game.session.send_keys(game.wrong_key())
      (game, "your last life.")
    }
    :q(state) | :q_in_practice(state) => {
      game.session.send_keys(keys_to(state, game) + "q")
      (game, if end is :q(_) { "You stopped at scale {scale}." } else { "You practiced" })
    }
  }
}

// Any key but Ctrl-C, which always quits. Q and Enter have cases so that they're drawn often.
pub type Press = q | enter | other(Ascii)
pub type Ascii = u8 where it < 128 and it != 3

pub fn Press.keys(self) -> Text {
  match self {
    :q => "q"
    :enter => "\r"
    :other(key) => "{Char(key)}"
  }
}

// What can come between a key and the next, which is typed during it if it's a stop. A short stop
// takes 0.2 seconds or less, and counts as running time.
pub type Delay = wait(u8) | short_stop(u8) | stop(u8) | too_small(u8)

pub fn time_too_small(length: u8) -> Duration { 40ms + 10ms * Int(length) }

// Returns how much of `time_left` the delay used up, which is never all of it.
pub fn sit_through(edit game: Game, delay: Delay, time_left: Duration) -> Duration {
  match delay {
    :wait(length) => {
      time = min(1ms * Int(length), time_left - 1ms)
      _ = game.wait(time)
      _ = game.press("x")  // This stands in for a frame, which may not be due yet.
      return time
    }
    :short_stop(length) => {
      time = min(200ms - 1ms * (Int(length) % 200), time_left - 1ms)
      game.session.advance(time)
      return time
    }
    :stop(length) => game.session.advance(min(200ms + 1us + 4ms * Int(length), 1s))
    :too_small(length) => {
      game.session.resize((50, 24))
      _ = game.screen()
      _ = game.wait(time_too_small(length))
      _ = game.press("x")
      game.session.resize((80, 24))
      _ = game.screen()
    }
  }

  0s
}
