// Clears the page when its sign-in ends. The page keeps the time itself, since it wouldn't hear
// from the server while it's offline or in a hidden tab.
import notices

var ends_at: Moment? = none  // by this device's clock, which may be wrong
var has_run_out = false

pub live has_ended = @has_run_out or Server.session_ended

pub fn end_in(time: Duration) { @ends_at = Clock.now() + time }

// One long sleep wouldn't count the time for which a laptop's lid is shut.
task watch_clock {
  run while @ends_at is not none

  while @ends_at is some(end) and Clock.now() < end { await sleep(1s) }
  @has_run_out = true
  Server.refresh()  // so that a hidden tab starts afresh too
}

// A notice is drawn outside the layout, and may be about a reply.
task dismiss_notices {
  run while @has_ended
  restart on notices.all

  for notice in notices.all {
    if notice.form != "sign-in" { notice.choose(:dismiss) }
  }
}

// A new page has nothing of the old one in memory, but can only come if the server is in reach.
task start_afresh {
  run while Server.session_ended

  await next_draw()
  Nav.reload()
}
