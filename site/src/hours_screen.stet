// Where an editor enters their specialties and the hours that they have.
import time { Date }
import ../../src/availability
import ../../src/days
import ./layout { Shell }
import ./month_calendar { MonthCalendar }
import ./profile_form { ProfileForm }

view HoursScreen(month: Date? = none) at "/hours" in Shell {
  live profile = await Server.availability.my_profile()
  live shown_month = await Server.days.my_month(month)
  live known = await Server.availability.known_specialties()

  <title>"My hours"</title>
  <header>
    <hgroup>
      <h1>"My hours"</h1>
      <p>"Books are planned into the hours that you enter here. Only you can change them."</p>
    </hgroup>
  </header>
  <div class="with-sidebar">
    <ProfileForm saved={@profile} known={@known}/>
    <MonthCalendar month={@shown_month}/>
  </div>
}
