// Booking hours for a new book, and changing a booking. Each form has a quote beside it.
import editing { Draft }
import router
import time { Date }
import widgets/combobox
import ../../src/availability
import ../../src/book { Request }
import ../../src/bookings
import ../../src/profile { Specialty }
import ./layout { Field, Shell }
import ./parts { matching_specialties }
import ./quote_panel { QuotePanel }

view NewBookingScreen() at "/books/new" in Shell {
  live start = await Server.bookings.suggested_delivery()
  live known = await Server.availability.known_specialties()
  live closed_day = await Server.bookings.closed_day()
  var draft = Draft<Request>.blank().preset((edit new) => new.delivery.set(@start))

  <title>"Book hours"</title>
  <h1>"Book hours"</h1>
  if @known.is_empty() {
    <p class="alert warning">
      "No editor has entered a specialty yet, so a freelancer would have to supply every hour."
    </p>
  }
  <div class="halves">
    <form
      class="card"
      edits={edit @draft}
      key={1}
      on.submit={
        id = await Server.bookings.add(form)
        form.reset()
        router.push("/books/{id}")
      }
    >
      <RequestFields request={edit @draft} known={@known} closed_day={@closed_day}/>
      <footer>
        <button type="button" on.click={router.push("/books")}>"Cancel"</button>
        <button class="primary">"Book these hours"</button>
      </footer>
    </form>
    <QuotePanel book_id={none} request={edit @draft}/>
  </div>
}

view ChangeBookingScreen(id: Text) at "/books/{id}/change" in Shell {
  live saved = await Server.bookings.to_change(id)
  live known = await Server.availability.known_specialties()
  live closed_day = await Server.bookings.closed_day()
  var draft = Draft.of(@saved)

  <title>"Change booking"</title>
  <h1>"Change booking"</h1>
  <div class="halves">
    <form
      class="card"
      edits={edit @draft}
      key={id}
      on.submit={
        await Server.bookings.change(id, form)
        router.push("/books/{id}")
      }
    >
      <RequestFields request={edit @draft} known={@known} closed_day={@closed_day}/>
      <footer>
        <button type="button" on.click={router.push("/books/{id}")}>"Cancel"</button>
        <button class="primary">"Save changes"</button>
      </footer>
    </form>
    <QuotePanel book_id={id} request={edit @draft}/>
  </div>
}

view RequestFields(edit request: Draft<Request>, known: [Text], closed_day: Date?) {
  <Field label="Title" value={edit @request.title} required autofocus/>
  <SpecialtyField specialty={edit @request.specialty} known={known}/>
  <div class="pair">
    <Field label="Checking hours" inputmode="numeric" value={edit @request.hours} required/>
    <Field
      label="Of which freelance"
      inputmode="numeric"
      value={edit @request.freelance_hours}
      required
    />
  </div>
  <div class="pair">
    <Field label="Delivery" type="date" value={edit @request.delivery} required/>
    <Field label="Deadline" type="date" value={edit @request.deadline} required/>
  </div>
  <small class="muted">"Work can be planned on both of those days."</small>
  if closed_day is some(today)
      and @request.delivery.value() is some(delivery)
      and delivery <= today {
    <p class="alert" role="status">
      "Today's plan is closed, so no work can be added to it or taken off it."
    </p>
  }
}

view SpecialtyField(edit specialty: Draft<Specialty>, known: [Text]) {
  <div class="picker">
    <label for="specialty">"Specialty"</label>
    <combobox.Combobox
      id="specialty"
      form-part={edit @specialty}
      text={@specialty.text()}
      options={matching_specialties(known, @specialty.text())}
      no_options="None of our editors has this specialty."
      on.input={editing.enter(edit @specialty, value)}
      on.pick={editing.enter(edit @specialty, value)}
    >
      view row(name) { {name} }
    </combobox.Combobox>
  </div>
}
