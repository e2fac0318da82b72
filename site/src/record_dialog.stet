// Records or corrects the hours that an editor worked on one day.
import editing { Draft }
import locale
import text_search
import widgets/combobox
import widgets/dialog
import ../../share/planning { hours_text }
import ../../src/records { BookChoice, RecentDay }
import ./layout { Field }
import ./parts { day_text }
import ./shortfall_warning { WarningForm, warn }

pub view RecordDialog(day: RecentDay, on.close) {
  var draft = Draft.of(day.sheet)
  var warning: Text? = none
  var search = Search {}
  live choices = Server.records.books_for(day.date)
  live books = @choices else []

  <dialog.Dialog aria-label="Hours worked" on.close={on.close()}>
    <WarningForm
      class="record"
      edits={edit @draft}
      key={day.date}
      warning={edit @warning}
      on.submit={
        if not @search.typed.is_blank() { return ask_to_choose(edit @search) }
        await Server.records.save(day.date, form) catch error { return warn(edit @warning, error) }
        on.close()
      }
    >
      <hgroup>
        <h2>{locale.date(day.date, :full)}</h2>
        <p>"Enter the hours that you really worked. Any that you didn't are planned again."</p>
      </hgroup>
      for i, line in @draft.lines {
        <Field
          label={title_of(line.book_id.text(), day, @books)}
          inputmode="numeric"
          value={edit @draft.lines[i].hours}
          required
        />
      }
      <BookPicker
        search={edit @search}
        books={@books.filter(book => @draft.lines.all(line => line.book_id.text() != book.id))}
        on.pick={@draft.lines.add().book_id.set(value)}
      />
      <p class="muted" role="status">
        "{hours_text(@draft.lines.sum(line => line.hours.value() else 0))} in all"
      </p>
      view other_buttons() {
        <button type="button" on.click={on.close()}>"Cancel"</button>
      }
    </WarningForm>
  </dialog.Dialog>
}

// A book that was added to the form may since have been canceled, and is then in neither list.
fn title_of(book_id: Str, day: RecentDay, books: [BookChoice]) -> Text {
  if day.tasks.first_where(task => task.book_id == book_id) is some(task) { return task.title }
  books.first_where(book => book.id == book_id)?.title else "Another book"
}

// Typing finds any of the rest.
const max_offered = 100

// What's under "Add another book". `is_asking` is true once a press has needed a choice.
data Search { typed: Text = "", is_asking: Bool = false }

// Enter and Save both close the list, and a click on its field opens it again.
fn ask_to_choose(edit search: Search) {
  search.is_asking = true
  Window.focus("another-book")
  Window.click_match("#another-book", 0)
}

view BookPicker(edit search: Search, books: List<BookChoice>, on.pick: Text) {
  live matches = books.filter(book => text_search.contains(book.title, @search.typed))

  fn pick(book_id: Text) {
    @search = Search {}
    on.pick(book_id)
  }

  // Enter only gets here if the list has no active option, and it would then send the form.
  <div
    class="picker"
    on.keydown={
      if event.key != "Enter" { return }
      event.prevent_default()
      if @matches is [only] and not @search.typed.is_blank() {
        pick(only.id)
      } else {
        ask_to_choose(edit @search)
      }
    }
  >
    <label for="another-book">"Add another book"</label>
    // The open list would cover this if it were under the field.
    if @search.is_asking {
      <small class="field-error" role="alert">
        if @search.typed.is_blank() {
          "Choose a book from the list."
        } else {
          "Choose a book from the list, or clear this field."
        }
      </small>
    }
    <combobox.Combobox
      id="another-book"
      popup_class="titles"
      text={@search.typed}
      options={@matches[..min(@matches.size, max_offered)]}
      no_options="No other book in your specialties has that title, and includes this day."
      on.input={@search = Search { typed: value }}
      on.pick={pick(value.id)}
    >
      view row(book) {
        <span>{book.title} " " <small class="muted">"Due {day_text(book.deadline)}"</small></span>
      }
    </combobox.Combobox>
  </div>
}
