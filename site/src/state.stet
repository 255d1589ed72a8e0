// The library as it's saved in the browser, and the changes that the views can make to it.
import locale
import storage
import time { Date }
import ./rules/families { ChildId }
import ./rules/listeners { RestWeeks }
import ./rules/sample { sample_library }
import ./rules/wishes { Wishes }

pub var today = local_today()

live store = storage.slot("story-hour", sample_library(@today))

pub live library = @store.value
pub live plan = @library.plan
pub live wishes = @plan.wishes
pub live group = @library.group(@today)

fn local_today() -> Date {
  now = Clock.now()
  locale.local_date(now) else time.date(now)
}

// The page may be left open overnight on the library's desk.
task follow_the_date {
  loop {
    await sleep(1m)
    @today = local_today()
  }
}

pub fn set_expected(children: [ChildId], is_expected: Bool) {
  @store.change(it => it.plan.set_expected(children, is_expected))
}

pub fn set_day(day: Date) { @store.change(it => it.plan.chosen_day = day) }
pub fn set_wishes(chosen: Wishes) { @store.change(it => it.plan.wishes = chosen) }
pub fn set_rest_weeks(weeks: RestWeeks) { @store.change(it => it.plan.rest_weeks = weeks) }
