// These tests read the whole screen, and compare it with the plain model.
import ./game { Game }
import ./model
import ./run { Scale }
import ./reading { letters_ahead, letters_from_highlight }

// How many tiles show ahead at each scale.
const tiles_shown = [6, 4, 3, 2, 1, 0, 0, 0, 0, 0]

// Enough hops to meet every stretch of six tiles that the path has, and to cross the widest guide.
const hops_to_see_everything = 21

test "less shows ahead at each scale, in every width of terminal" {
  scale: Scale = each(0..=9)
  var game = Game.at(scale, (each(64..=80), 19))
  for _ in 0..hops_to_see_everything {
    screen = game.hop()
    expect letters_ahead(screen)
      == model.letters_from(scale, game.app.run.distance, tiles_shown[scale])
  }
}

test "scale 0 shows more than scale 1 even while the path is sliding" {
  var game = Game.new((each(64, 73, 74, 80), 19))
  for _ in 0..hops_to_see_everything {
    expect game.press(game.app.run.next_group().tile.letter).contains("\\o/")
    expect letters_from_highlight(game.frame())
      .starts_with(model.letters_from(0, game.app.run.distance, tiles_shown[1] + 1))
  }
}
