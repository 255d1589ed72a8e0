// The library as it's saved in the browser, and the changes that the views can make to it.
import locale
import storage
import time { Date }
import ./rules/families { ChildId }
import ./rules/sample { sample_library }

pub var today = local_today()

live store = storage.slot("story-hour", sample_library(@today))

pub live library = @store.value
pub live plan = @library.plan
pub live group = @library.group(@today)

fn local_today() -> Date {
  now = Clock.now()
  locale.local_date(now) else time.date(now)
}

// The page may be left open overnight on the library's desk.
task follow_the_date {
  loop {
    await sleep(1m)
    @today = local_today()
  }
}

pub fn set_expected(children: [ChildId], is_expected: Bool) {
  @store.change(it => it.plan.set_expected(children, is_expected))
}
