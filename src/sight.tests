// Each doubt by itself. main.tests tries them together, with the whole program on a terminal.
import tasks

fn ScreenHistory.read_after(edit self, wait: Duration, costliest: StutterNumber) {
  _ = tasks.sleep(wait)
  @begin_log_read()
  @end_log_read(costliest)
}

fn ScreenHistory.draw(edit self, shown: StutterNumber, taking: Duration) {
  @begin_view(shown)
  @begin_draw()
  _ = tasks.sleep(taking)
  @end_draw(is_taken: true)
}

test "with no stall, a new costliest stutter is doubted for half a second, unless it's chosen" {
  var history = ScreenHistory {}
  history.read_after(0s, 50)
  history.read_after(490ms, 50)
  expect history.doubt(50, is_chosen: false) == :just_appeared
  expect history.doubt(50, is_chosen: true) is none
  history.read_after(10ms, 50)
  expect history.doubt(50, is_chosen: false) is none
}

test "after a stall, even a chosen stutter is doubted, unless the screen froze on it" {
  var history = ScreenHistory {}
  history.draw(50, taking: 90ms)
  history.draw(202, taking: 100ms)
  history.forget_old_stalls()
  expect history.doubt(202, is_chosen: true) == :terminal_stalled
  expect history.doubt(50, is_chosen: true) is none

  _ = tasks.sleep(500ms)
  history.forget_old_stalls()
  expect history.doubt(202, is_chosen: true) is none
}
