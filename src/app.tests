// These tests move the two clocks apart, which a Game can't.

// Spends this long on keys that came together, and then draws a frame.
fn App.work_through_keys(edit self, time: Duration) {
  for _ in 0..100 { @advance_to(@now, @uptime + time / 100, true) }
  @advance_to(@now + time, @uptime, true)
}

fn App.draw_frames(edit self, count: Int) {
  for _ in 0..count { @advance_to(@now + 100ms, @uptime + 100ms, true) }
}

fn app_after_one_hop() -> App {
  var app = App.new(0s)
  app.carry_on()
  app.hop(:long)
  app
}

test "however long a freeze's keys take, they aren't another freeze and use up none of the 0.6 seconds" {
  var app = app_after_one_hop()
  before = app.run
  time = each(150ms, 800ms, 3s)
  app.advance_to(2s, 2s, true)
  app.carry_on()
  for _ in 0..5 { app.work_through_keys(time) }
  app.draw_frames(5)
  app.hop(:long)
  expect app.run == before and not app.is_paused
  app.draw_frames(1)
  app.hop(:short)
  expect app.run.distance == 2
}

test "the results' 0.6 seconds don't begin until the keys behind Q have been worked through" {
  var app = app_after_one_hop()
  app.give_up()
  app.work_through_keys(each(150ms, 800ms))
  app.draw_frames(5)
  expect not app.can_leave()
  app.draw_frames(1)
  expect app.can_leave()
}
