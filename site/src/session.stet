// Clears the page when its sign-in ends. The page keeps the time itself, since it wouldn't hear
// from the server while it's offline or in a hidden tab.
import notices

// The device's clock can be put back, and the page's running time may stop while a laptop sleeps.
// So a sign-in is over once either says so.
data Deadline { by_clock: Moment, by_running_time: MonotonicTime }

fn Deadline.has_passed(self) -> Bool {
  Clock.now() >= @by_clock or Clock.monotonic() >= @by_running_time
}

var minutes_heard: Int? = none
var deadline: Deadline? = none
var has_run_out = false

pub live has_ended = @has_run_out or Server.session_ended

pub fn end_in(minutes: Int) {
  // Back and Forward can bring the server's last answer again, which is older now.
  if @minutes_heard == minutes { return }
  @minutes_heard = minutes
  time = 1m * minutes
  @deadline = Deadline { by_clock: Clock.now() + time, by_running_time: Clock.monotonic() + time }
}

// One long sleep wouldn't count the time for which a laptop's lid is shut.
task watch_clock {
  run while @deadline is not none

  while @deadline is some(end) and not end.has_passed() { await sleep(1s) }
  @has_run_out = true
  Server.refresh()  // so that a hidden tab starts afresh too
}

// A notice is drawn outside the layout, and may be about a reply.
task dismiss_notices {
  run while @has_ended
  restart on notices.all

  for notice in notices.all {
    if notice.form != "sign-in" { notice.choose(:dismiss) }
  }
}

// A new page has nothing of the old one in memory, but can only come if the server is in reach.
task start_afresh {
  run while Server.session_ended

  await next_draw()
  Nav.reload()
}
