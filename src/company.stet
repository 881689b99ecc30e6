// The company's settings, which are for admins.
import calls { Edit }
import tzdata
import server/backend { Staff }
import ./state { Minimum, State }

// The time zone is none if its field has been cleared.
pub data Settings { minimum: Minimum, time_zone: Text? }

export query settings(_: Staff, db: State) -> Settings { saved_settings(db) }

export query time_zones(_: Staff) -> List<Text> { tzdata.names() }

// Replies that are waiting keep the terms that they were sent under.
export mutation change_settings(_: Staff, edit db: State, edited: Edit<Settings>) -> Settings {
  chosen = edited.over(saved_settings(db))
  time_zone = chosen.time_zone else ""
  if tzdata.load(time_zone) is none {
    fail calls.invalid("Choose a time zone from the list.", field: "time_zone")
  }

  db.minimum = chosen.minimum
  db.time_zone = time_zone
  chosen
}

fn saved_settings(db: State) -> Settings {
  Settings { minimum: db.minimum, time_zone: db.time_zone }
}
