// The people that scenes are played with. A scene begins on Monday, March 1.
import calls { Edit }
import server/scenarios { TestClient }
import ./availability
import ./people { invited }
import ./profile { DayHours, Profile, Specialties }

// An editor who has the same hours each day from Monday to Friday.
pub fn editor(name: Str, specialties: Specialties, daily: DayHours) -> TestClient {
  (client, _) = invited(name, :editor)
  _ = client.send(
    Server.availability.save_profile(Edit.of(Profile {}, weekdays(specialties, daily)))
  )
  client
}

pub fn weekdays(specialties: Specialties, daily: DayHours) -> Profile {
  Profile { specialties, usual_week: [daily, daily, daily, daily, daily, 0, 0] }
}

pub fn manager(name: Str) -> TestClient { invited(name, :manager).0 }
