// Where an editor enters their specialties and the hours that they have.
import ../../src/availability
import ./layout { Shell }
import ./profile_form { ProfileForm }

view HoursScreen() at "/hours" in Shell {
  live profile = await Server.availability.my_profile()
  live known = await Server.availability.known_specialties()

  <title>"My hours"</title>
  <header>
    <hgroup>
      <h1>"My hours"</h1>
      <p>"Books are planned into the hours that you enter here. Only you can change them."</p>
    </hgroup>
  </header>
  <ProfileForm saved={@profile} known={@known}/>
}
