// Records or corrects the hours that an editor worked on one day.
import editing { Draft }
import locale
import text_search
import widgets/combobox
import widgets/dialog
import ../../share/planning { hours_text }
import ../../src/records { BookChoice, RecentDay }
import ./layout { Field }
import ./parts { day_text }
import ./shortfall_warning { SaveButton, ShortfallWarning, warning_in }

pub view RecordDialog(day: RecentDay, on.close) {
  var draft = Draft.of(day.sheet)
  var warning: Text? = none
  live choices = Server.records.books_for(day.date)
  live books = @choices else []

  <dialog.Dialog aria-label="Hours worked" on.close={on.close()}>
    <form
      class="record"
      edits={edit @draft}
      key={day.date}
      on.input={@warning = none}
      on.submit={
        await Server.records.save(day.date, form) catch error {
          @warning = warning_in(error)
          return
        }

        on.close()
      }
    >
      <hgroup>
        <h2>{locale.date(day.date, :full)}</h2>
        <p>"Enter the hours that you really worked. Any that you didn't are planned again."</p>
      </hgroup>
      for i, line in @draft.lines {
        <Field
          label={title_of(line.book_id.text(), day, @books)}
          inputmode="numeric"
          value={edit @draft.lines[i].hours}
          required
        />
      }
      <BookPicker
        books={@books.filter(book => @draft.lines.all(line => line.book_id.text() != book.id))}
        on.pick={@draft.lines.add().book_id.set(value)}
      />
      <p class="muted" role="status">
        "{hours_text(@draft.lines.sum(line => line.hours.value() else 0))} in all"
      </p>
      <ShortfallWarning warning={@warning}/>
      <footer>
        <button type="button" on.click={on.close()}>"Cancel"</button>
        <SaveButton warning={@warning}/>
      </footer>
    </form>
  </dialog.Dialog>
}

// A book that was added to the form may since have been canceled, and is then in neither list.
fn title_of(book_id: Str, day: RecentDay, books: [BookChoice]) -> Text {
  if day.tasks.first_where(task => task.book_id == book_id) is some(task) { return task.title }
  books.first_where(book => book.id == book_id)?.title else "Another book"
}

// Typing finds any of the rest.
const max_offered = 100

view BookPicker(books: List<BookChoice>, on.pick: Text) {
  var typed = ""
  live matches = books.filter(book => text_search.contains(book.title, @typed))

  <div class="picker">
    <label for="another-book">"Add another book"</label>
    <combobox.Combobox
      id="another-book"
      popup_class="titles"
      text={@typed}
      options={@matches[..min(@matches.size, max_offered)]}
      no_options="No other book in your specialties has that title, and includes this day."
      on.input={@typed = value}
      on.pick={
        @typed = ""
        on.pick(value.id)
      }
    >
      view row(book) {
        <span>{book.title} " " <small class="muted">"Due {day_text(book.deadline)}"</small></span>
      }
    </combobox.Combobox>
  </div>
}
