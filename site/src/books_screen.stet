// Every book, with where its hours stand.
import icons { Icon }
import locale
import extra/data_table
import extra/data_table { DataTable, FilterOption }
import widgets/tabs
import ../../share/planning { hours_text }
import ../../src/account
import ../../src/catalog { ListedBook, Shelf }
import ../../src/progress { Status, Tally }
import ./book_parts { Spine, StatusBadge, TallyBar, TallyFigures }
import ./layout { Shell }

view BooksScreen(edit shelf: Shelf = :current) at "/books" in Shell {
  live me = await Server.account.me()
  live books = await Server.catalog.list(@shelf)
  live ended_short = await Server.catalog.ended_short()

  <title>"Books"</title>
  <header>
    <hgroup>
      <h1>"Books"</h1><p>"The hours that each book has been promised before its deadline."</p>
    </hgroup>
    if @me.allowed.has(:book_hours) {
      <a class="button primary" href="/books/new"><Icon name={icons.plus}/>"Book hours"</a>
    }
  </header>
  <tabs.Tabs
    id="shelves"
    aria-label="Which books"
    items={Shelf.all}
    selected={@shelf}
    on.select={@shelf = value}
  >
    view label(item) {
      if item is :current { "Current" } else { "Past and canceled" }
    }
  </tabs.Tabs>
  <tabs.Panel id="shelves" class="stack roomy">
    for book in @books if book.status is :short {
      <p class="alert danger">
        <span>
          <a href="/books/{book.id}">{book.request.title}</a>
          " needs {hours_text(book.tally.short)} from a freelancer by {locale.date(book.request.deadline)}."
        </span>
      </p>
    }
    for book in @ended_short if @shelf is :current {
      <p class="alert danger">
        <span>
          <a href="/books/{book.id}">{book.request.title}</a>
          " ended {hours_text(book.tally.short)} short on {locale.date(book.request.deadline)}."
        </span>
      </p>
    }
    <dl class="stats">
      <div><dt>"Books"</dt><dd>"{@books.size}"</dd></div>
      <TallyFigures tally={total_of(@books)}/>
    </dl>
    <BookTable key={@shelf} books={@books} shelf={@shelf}/>
  </tabs.Panel>
}

fn total_of(books: [ListedBook]) -> Tally {
  Tally {
    worked: books.sum(book => book.tally.worked),
    planned: books.sum(book => book.tally.planned),
    freelance: books.sum(book => book.tally.freelance),
    short: books.sum(book => book.tally.short),
  }
}

view BookTable(books: List<ListedBook>, shelf: Shelf) {
  live statuses = Status.all.map(status => FilterOption { value: status.name, label: status.label })
  live columns = [
    data_table.column("request.title", "Title", cell_class: "wrap"),
    data_table.column("request.specialty", "Specialty", filter: true),
    data_table.column("manager", "Manager", filter: true),
    data_table.column("request.delivery", "Delivery"),
    data_table.column("request.deadline", "Deadline"),
    data_table.column("request.hours", "Hours"),
    data_table.column("status", "Status", options: @statuses, cell_class: "card-top"),
  ]
  live order = if shelf is :current { "request.deadline" } else { "-request.deadline" }
  live table = data_table.table(books, book => book.id, @columns, default_sort: @order)

  <DataTable table={@table} label="Books" empty="There are no books here yet.">
    view cell(book, field) {
      match field {
        "request.title" => <a class="row-link book-title" href="/books/{book.id}">
          <Spine book_id={book.id}/>{book.request.title}
        </a>
        "request.hours" => <span class="bar-and-figure">
          <TallyBar tally={book.tally} whole={book.request.hours}/>"{book.request.hours} h"
        </span>
        "request.delivery" => "{locale.date(book.request.delivery)}"
        "request.deadline" => "{locale.date(book.request.deadline)}"
        "status" => <StatusBadge status={book.status}/>
        else => "{@table.cell_text(book, field)}"
      }
    }
  </DataTable>
}
