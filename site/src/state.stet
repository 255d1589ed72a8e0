// The library as it's saved in the browser, and the changes that the views can make to it.
import locale
import router
import storage
import time { Date }
import widgets/toasts
import ./rules/books { Book }
import ./rules/families { ChildId }
import ./rules/listeners { RestWeeks }
import ./rules/loans { Loan }
import ./rules/picks { Refusal }
import ./rules/sample { sample_library }
import ./rules/sessions { Session }
import ./rules/wishes { Wishes }

pub var today = local_today()

live store = storage.slot("story-hour", sample_library(@today), shows_notice: false)

pub live library = @store.value
pub live is_unreadable = @store.is_unreadable
pub live has_unsaved_changes = @store.has_failed
pub live plan = @library.plan
pub live wishes = @plan.wishes
pub live group = @library.group(@today)
pub live stack = @library.stack(@today)
pub live set_aside = @plan.picks.set_aside(@library.loans, @group.day)

fn local_today() -> Date {
  now = Clock.now()
  locale.local_date(now) else time.date(now)
}

// The page may be left open overnight on the library's desk.
task follow_the_date {
  loop {
    await sleep(1m)
    @today = local_today()
  }
}

task guard_unsaved_changes {
  run while @has_unsaved_changes

  await router.ask_before_leaving("Leave, and lose the changes that aren't saved?")
}

pub fn save_again() { @store.change(_ => {}) }

pub fn set_expected(children: [ChildId], is_expected: Bool) {
  @store.change(it => it.plan.set_expected(children, is_expected))
}

pub fn set_day(day: Date) { @store.change(it => it.plan.chosen_day = day) }
pub fn set_wishes(chosen: Wishes) { @store.change(it => it.plan.wishes = chosen) }
pub fn set_rest_weeks(weeks: RestWeeks) { @store.change(it => it.plan.rest_weeks = weeks) }

// The page offers only books that can be added, but another tab may have just changed that.
pub fn add_to_stack(book: Book) {
  day = @today
  @store.change(it => it.add_to_stack(book, day)) catch refusal {
    toasts.show(explain(refusal), kind: :warning)
  }
}

table explain(refusal: Refusal) -> Str {
  :on_loan        => "That book is on loan that day."
  :already_picked => "That book is already in the stack."
  :full           => "The stack is full."
}

pub fn remove_from_stack(book: Book) { @store.change(it => it.plan.picks.remove(book)) }
pub fn arrange_stack(order: [Book]) { @store.change(it => it.plan.picks.arrange(order)) }

pub fn add_suggestions(count: Size) -> Size {
  day = @today
  @store.change(it => it.add_suggestions(count, day))
}

pub fn add_loan(loan: Loan) { @store.change(it => it.loans.push(loan)) }
pub fn end_loan(loan: Loan) { @store.change(it => it.loans.retain(other => other != loan)) }

// Today's session as it was planned. It gets its id when it's recorded.
pub live planned_session = Session {
  id: 0,
  day: @today,
  books: @stack,
  children: @group.children.map(child => child.id),
}

pub fn finish_story_hour(session: Session) { @store.change(it => it.finish_story_hour(session)) }
pub fn put_session(session: Session) { @store.change(it => it.put_session(session)) }
pub fn delete_session(id: Int) { @store.change(it => it.delete_session(id)) }

pub fn welcome_family(name: Str, child_names: [Text]) {
  @store.change(it => {
    family = it.add_family(name, child_names)
    it.plan.set_expected(family.child_ids(), true)
  })
}

pub fn remove_child(id: ChildId) { @store.change(it => it.remove_child(id)) }

pub fn start_over() {
  day = @today
  @store.change(it => sample.start_over(edit it, day))
}
