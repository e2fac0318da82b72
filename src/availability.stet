// An editor's own specialties and hours. No export here takes an editor's id, so there's no way to
// name someone else.
import calls { Edit }
import server/backend { Now, User }
import ./access
import ./closed_day
import ./profile { Profile }
import ./shortfall
import ./specialties
import ./state { State }

export query my_profile(user: User, db: State) -> Profile { access.own_profile(db, user) }

// These are offered wherever a specialty is typed.
export query known_specialties(user: User, db: State) -> List<Text> {
  access.team_specialties(db, user).map(name => Text(name)).sorted_by(name => specialties.key(name))
}

export mutation save_profile(
  user: User,
  edit db: State,
  now: Now,
  change: Edit<Profile>,
  accepted_warning: Text? = none,
) -> Profile {
  typed = change.over(access.own_profile(db, user))
  saved = Profile { ..typed, specialties: specialties.distinct(typed.specialties) }
  today = db.calendar.today(now)
  had_today = db.hours_entered(user.id, today)
  db.editors.put(user.id, state.Editor { profile: saved })
  if db.calendar.is_closed(now) { closed_day.keep_hours(edit db, user.id, today, had_today) }
  shortfall.replan_or_warn(edit db, now, accepted_warning)
  saved
}
