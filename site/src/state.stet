// The library as it's saved in the browser, and the changes that the views can make to it. A change
// that's refused fails with one of rules/refusals.stet, for the view to explain.
import browser
import locale
import router
import storage
import time { Date }
import ./rules/books { Book, BookId }
import ./rules/families { Child, ChildId, display_names }
import ./rules/library { Library }
import ./rules/listeners { RestWeeks }
import ./rules/loans { Loan }
import ./rules/sample { sample_library }
import ./rules/sessions { Session }
import ./rules/wishes { Wishes }

const storage_key = "story-hour"

pub var today = local_today()

live store = storage.slot(storage_key, sample_library(@today), shows_notice: false)

// While the saved text can't be read, changes go to this copy of the sample, to leave that text
// alone.
var stand_in: Library? = none

pub live library = if @is_unreadable and @stand_in is some(stand_in) {
  stand_in
} else {
  @store.value
}

pub live is_unreadable = @store.is_unreadable
pub live has_failed_to_save = @store.has_failed
pub live has_unsaved_changes = @has_failed_to_save or (@is_unreadable and @stand_in is not none)
pub live collection = @library.collection
pub live plan = @library.plan
pub live wishes = @plan.wishes
pub live group = @library.group(@today)
pub live stock = @library.stock(@today)
pub live stack = @library.stack(@today)
pub live set_aside = @collection.find_all(@plan.picks.set_aside(@stock))
live names = display_names(@library.families)
live namesake_books = @collection.namesakes()

// A child who was removed a moment ago may still be on the screen.
pub fn name_of(child: Child) -> Text { @names.get(child.id) else child.name }

pub fn shares_title(book: Book) -> Bool { @namesake_books.has(book.id) }

// What to call a book wherever its author isn't beside it.
pub fn title_of(book: Book) -> Text {
  if shares_title(book) { "{book.title} by {book.author}" } else { book.title }
}

fn local_today() -> Date {
  now = Clock.now()
  locale.local_date(now) else time.date(now)
}

// The page may be left open overnight on the library's desk.
task follow_the_date {
  loop {
    await sleep(1m)

    // Even setting the same day would build the sample again.
    day = local_today()
    if day != @today { @today = day }
  }
}

// A tab that's out of sight may be frozen, and miss both midnight and other tabs' saves.
task catch_up {
  loop {
    await Window.wait_for(["visibilitychange"])
    @today = local_today()
    @store.read_again()
  }
}

task guard_unsaved_changes {
  run while @has_unsaved_changes

  await router.ask_before_leaving("Leave, and lose the changes that aren't saved?")
}

// If no library can be read, nor can its count of ids, though an Undo or a form in any tab may
// still hold some. So new ones are counted from a random place, far from those.
fn id_to_skip_to() -> Int {
  if @store.found is none { Random.below(1 << 40) } else { 0 }
}

// Every change goes through here, except for replacing the library.
fn change<R: Owned, E>(make_change: pure fn(edit Library) -> R fails E) -> R fails E {
  // A tab that was asleep may not have heard that another wrote what it can't read.
  @store.read_again()
  id = id_to_skip_to()
  if not @is_unreadable {
    return @store.change(it => {
      it.skip_ids_to(id)
      make_change(edit it)
    })
  }

  var changed = copy @library
  changed.skip_ids_to(id)
  answer = make_change(edit changed)
  @stand_in = changed
  answer
}

pub fn save_again() {
  change(_ => {})
}

pub fn download_saved_text() {
  text = Storage.get(:local, storage_key) else return
  Files.download(File([text], "story-hour.json"))
}

pub fn set_expected(children: [ChildId], is_expected: Bool) {
  change(it => it.set_expected(children, is_expected))
}

pub fn set_day(day: Date) { change(it => it.set_day(day)) }
pub fn set_wishes(chosen: Wishes) { change(it => it.set_wishes(chosen)) }
pub fn set_rest_weeks(weeks: RestWeeks) { change(it => it.set_rest_weeks(weeks)) }

pub fn add_to_stack(book: BookId) {
  day = @today
  change(it => it.add_to_stack(book, day))
}

pub fn remove_from_stack(book: BookId) { change(it => it.remove_from_stack(book)) }
pub fn arrange_stack(order: [BookId]) { change(it => it.arrange_stack(order)) }

pub fn add_suggestions(count: Size) -> Size {
  day = @today
  change(it => it.add_suggestions(count, day))
}

pub fn read_again(seen: Session, may_replace: Bool) {
  day = @today
  change(it => it.read_again(seen, may_replace, day))
}

pub fn add_loan(loan: Loan) { change(it => it.add_loan(loan)) }
pub fn end_loan(loan: Loan) { change(it => it.end_loan(loan)) }

pub fn add_book(book: Book) { change(it => it.add_book(book)) }
pub fn correct_book(seen: Book, corrected: Book) { change(it => it.correct_book(seen, corrected)) }

pub fn set_withdrawn(book: BookId, is_withdrawn: Bool) {
  change(it => it.set_withdrawn(book, is_withdrawn))
}

// Today's session as it was planned. It gets its id when it's recorded.
pub live planned_session = Session {
  id: 0,
  day: @today,
  books: @stack.map(book => book.id),
  children: @group.children.map(child => child.id),
}

pub fn finish_story_hour(session: Session) { change(it => it.finish_story_hour(session)) }
pub fn delete_session(id: Int) { change(it => it.delete_session(id)) }
pub fn restore_session(session: Session) { change(it => it.restore_session(session)) }

// No other change saves anything when it's refused. This one saves the library as it found it.
pub fn correct_session(seen: Session, corrected: Session) {
  change(it => it.correct_session(seen, corrected)) catch refusal {
    save_again()
    fail refusal
  }
}

pub fn welcome_family(name: Str, child_names: [Text]) {
  change(it => {
    family = it.add_family(name, child_names)
    it.set_expected(family.child_ids(), true)
  })
}

pub fn remove_child(id: ChildId) { change(it => it.remove_child(id)) }

// What takes the library's place: the sample for Start over, or nothing for Start empty.
pub type Start = sample | empty

pub fn replace_library(start: Start) {
  @store.read_again()
  (day, id) = (@today, id_to_skip_to())
  @stand_in = none
  @store.change(it => {
    it.skip_ids_to(id)
    match start {
      :sample => sample.start_over(edit it, day)
      :empty => it.start_empty()
    }
  })
}
