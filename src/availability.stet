// An editor's own specialties and hours. No export here takes an editor's id, so there's no way to
// name someone else.
import calls { Edit }
import server/backend { Now, User }
import ./access
import ./closed_day
import ./office
import ./profile { Profile }
import ./roles { Role }
import ./specialties
import ./state { ShiftKey, State }

export query my_profile(user: User, db: State) -> Profile { access.own_profile(db, user) }

// These are offered wherever a specialty is typed.
export query known_specialties(user: User, db: State) -> List<Text> {
  access.team_specialties(db, user).map(name => Text(name)).sorted_by(name => specialties.key(name))
}

export mutation save_profile(
  user: User,
  edit db: State,
  now: Now,
  change: Edit<Profile>,
  accepted_warning: Text? = none,
) -> Profile {
  // No work comes off a closed day.
  spec day = (old db).calendar.today(now)
  spec first_open = (old db).calendar.first_open(now)
  claim office.same_plan_before(first_open, old db, db)

  // Without these, proving the rules takes many minutes.
  claim identical(db, State {
    ..old db,
    calendar: db.calendar,
    editors: db.editors,
    day_hours: db.day_hours,
    shifts: db.shifts,
  })

  claim db.editors.differs_only_at((old db).editors, user.id)
  claim db.day_hours.differs_only_at((old db).day_hours, (user.id, day))
  claim if succeeds {
    user.role == Role.editor.rank() and office.has_new_plan(old db, db, now)
  }

  claim if succeeds and day < first_open { office.work_fits_entered_hours(db, user.id, day) }

  was = access.own_profile(db, user)
  typed = change.over(was)
  saved = Profile { ..typed, specialties: specialties.distinct(typed.specialties) }
  db.editors.put(user.id, state.Editor { profile: saved })
  closed_day.keep_and_replan(edit db, now, user.id, was, accepted_warning)
  saved
}
