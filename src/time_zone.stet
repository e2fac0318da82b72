// The office's time zone, which says when a day's plan closes, and when it counts as worked.
import calls { Edit }
import time { Date }
import tzdata
import server/backend { Now, User }
import ./access
import ./calendar { Calendar }
import ./state { State }

pub data ZoneSetting { zone: Text, today: Date }

export query current(user: User, db: State, now: Now) -> ZoneSetting {
  access.permit(user, :run_office)
  ZoneSetting { zone: db.calendar.zone, today: db.calendar.today(now) }
}

export query choices(user: User) -> List<Text> {
  access.permit(user, :run_office)
  tzdata.names()
}

export mutation choose(user: User, edit db: State, now: Now, change: Edit<Text?>) -> Text? {
  access.permit(user, :run_office)
  zone = change.over(db.calendar.zone) else ""
  if tzdata.load(zone) is none { fail calls.invalid("Choose a time zone from the list.") }
  db.calendar = Calendar { ..db.calendar.advanced_to(now), zone }
  zone
}
