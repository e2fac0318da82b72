// Sends each person to the screen that they use most, and tells a newcomer to wait.
import icons { Icon }
import router
import ../../src/account
import ./layout { Shell }

view Home() at "/" in Shell {
  live me = await Server.account.me()

  task go_to_work {
    restart on @me.allowed

    if @me.allowed.has(:keep_hours) { router.replace("/plan") }
    if @me.allowed.has(:book_hours) { router.replace("/books") }
  }

  if @me.allowed.is_empty() {
    <div class="empty">
      <Icon name={icons.hourglass}/>
      <h1>"Welcome, {@me.name}"</h1>
      <p>
        "Ask an admin to make you an editor or a production manager. The planner will then open here."
      </p>
    </div>
  }
}
