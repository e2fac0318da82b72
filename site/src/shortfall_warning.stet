// The server refuses a change that would leave books short, until it's sent back with its warning.
import calls { CallError }
import widgets/dialog
import ../../share/planning { shortfall_code }

// Any other error is passed on, to be shown as usual.
fn warning_in(error: CallError) -> Text {
  if error.code != shortfall_code { fail error }
  error.message
}

// For a button. If `send` is refused with a warning, this asks, and sends it again with that.
pub fn send_or_ask(send: fn(Text?) fails CallError) {
  await send(none) catch error {
    warning = warning_in(error)
    is_accepted = await dialog.confirm(
      "Leave work uncovered?",
      detail: warning,
      accept: "Do it anyway",
      is_destructive: true,
    )
    if is_accepted { await send(warning) }
  }
}

// A form that shows a warning above its buttons, and sends that back until a field is edited.
// `form` can't be used in a closure, so the caller makes its own call, and catches with `warn`.
pub view WarningForm(edit warning: Text?, children: view(), other_buttons: view(), ...form) {
  <form ... on.input={@warning = none}>
    children()
    <input type="hidden" name="accepted_warning" value={@warning else ""}/>
    if @warning is some(text) {
      <p class="alert warning" role="alert">
        "{text} If you save anyway, a freelancer will have to make up the hours."
      </p>
    }
    <footer>
      other_buttons()
      if @warning is none {
        <button class="primary">"Save"</button>
      } else {
        <button class="danger">"Save anyway"</button>
      }
    </footer>
  </form>
}

pub fn warn(edit warning: Text?, error: CallError) { warning = warning_in(error) }
