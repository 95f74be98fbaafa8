import ./game { Game }

test "the instructions come first, and show the rule at work" {
  var game = Game.launch((64, 19))
  screen = game.press("lsl")
  expect screen.contains("╭──L───╮╭─S─╮╭──L───╮╭──L───╮╭─S─╮╭──L───╮╭─S─╮╭──L───╮")
  expect screen.contains("Enter start") and game.app.run.distance == 0
  _ = game.press("q")
  expect game.session.has_quit()
}

test "the instructions give the rule, with each tile above the ones that replace it" {
  var game = Game.launch((64, 19))
  expect game.screen().lines() == [
    "THE PATH THAT NEVER REPEATS",
    "",
    "Replace each long tile with a long and a short, and each short",
    "with a long. Do that forever, and you have the path.",
    "",
    "  ╭──────────────────────────L──────────────────────────╮",
    "  ╭───────────────L────────────────╮╭─────────S─────────╮",
    "  ╭─────────L─────────╮╭─────S─────╮╭─────────L─────────╮",
    "  ╭─────L─────╮╭──S───╮╭─────L─────╮╭─────L─────╮╭──S───╮",
    "  ╭──L───╮╭─S─╮╭──L───╮╭──L───╮╭─S─╮╭──L───╮╭─S─╮╭──L───╮",
    "",
    "Hop it with L and S, ahead of a tide that keeps speeding up.",
    "A wrong key costs a life. Or practice any scale, with no tide.",
    "",
    "Space or ↑ shifts up, so that one tap hops a whole group, and",
    "B or ↓ shifts back down. The higher you go, the less you see,",
    "until you have to work out each tile from the group above it.",
    "",
    "Enter start   0-9 practice   Q quit",
  ]
}

test "a pause shows nothing of the path that the instructions at the start don't" {
  var fresh = Game.launch((64, 19)), game = Game.at(each(1..=9), (64, 19))
  (start, paused) = (fresh.screen(), game.press("p"))
  expect paused.lines()[1..18] == start.lines()[1..18]
  expect paused.ends_with("\nEnter carry on   Q end the run")
}

test "a practice's pause hides the path too, and says nothing of the tide or lives" {
  var fresh = Game.launch((64, 19)), game = Game.practicing(each(0..=9))
  has_hopped = each(false, true)
  if has_hopped { _ = game.hop() }
  (start, paused) = (fresh.screen(), game.press("p"))
  expect paused.lines()[1..11] == start.lines()[1..11]
  expect paused.lines()[11..14] == [
    "Hop it with L and S. This is practice, so take your time.",
    "After a wrong key, you see how to work out the right one.",
    "On the path, a digit from 0 to 9 shifts you to that scale.",
  ]
  expect paused.lines()[14..18] == start.lines()[14..18]
  expect paused.lines()[18]
    == if has_hopped { "Enter carry on   Q end the practice" } else { start.lines()[18] }
}
