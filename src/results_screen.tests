import ./game { Game }
import ./model
import ./reading

fn numbers_in(line: Str) -> List<Int> {
  line.words().filter_map(word => word.replace(",", "").to_int())
}

test "after a run up through every scale and back, each row has the tiles hopped at that scale" {
  var game = Game.new((each(64, 80), 19)), hopped = List.filled(10, 0), screen = game.screen()

  // The scale and the key are read from the screen, and the size of each hop comes from the model.
  for turn in 0..300 {
    if turn >= 250 and turn % 5 == 0 {
      screen = game.press("b")
    } else if turn < 250 and screen.contains("Space shifts up") {
      screen = game.press(" ")
    }

    scale = numbers_in(reading.line_with(screen, "│").cut_text("  ").0)[0]
    key = reading.next_key(screen)
    hopped[scale] += model.replace_letters(key, scale).size
    screen = game.press(key)
  }

  lines = game.press("q").lines().map(line => "{line}")
  for scale, tiles in hopped {
    expect tiles > 0 and numbers_in(lines[4 + scale]) == [scale, tiles]
    expect lines[4 + scale].contains("▆")
  }

  expect lines[15].trim().starts_with("Total") and numbers_in(lines[15]) == [hopped.sum()]
}
