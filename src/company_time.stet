// Dates, by the company's time zone.
import time { Date }
import tzdata
import zone { Zone }
import ./state { State }

pub fn today(db: State, now: Moment) -> Date {
  claim date_in(db.time_zone, now) == result

  zone_named(db.time_zone).to_local(now).date
}

pub fn start_of(date: Date, time_zone: Str) -> Moment { zone_named(time_zone).start_of_day(date) }

fn zone_named(name: Str) -> Zone {
  tzdata.load(name) else panic("only known time zones are saved")
}

// Claims about any State use this, since `today` panics if the zone is unknown.
pub spec fn date_in(time_zone: Str, now: Moment) -> Date? {
  opaque

  tzdata.load(time_zone)?.to_local(now).date
}
