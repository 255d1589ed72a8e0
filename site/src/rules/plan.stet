// The story hour that's being planned.
import time { Date }
import ./families { ChildId }
import ./listeners { RestWeeks }
import ./picks { Picks }
import ./wishes { Wishes }

pub data Plan {
  chosen_day: Date? = none,
  expected: List<ChildId> = [],
  wishes: Wishes = Wishes {},
  rest_weeks: RestWeeks = 4,
  picks: Picks = Picks(),
}

// A plan for a day that has gone by moves on to today.
pub fn Plan.day(self, today: Date) -> Date {
  claim result >= today and (result == today or @chosen_day == result)
  claim if @chosen_day is some(chosen) { result >= chosen }

  if @chosen_day is some(day) and day > today { day } else { today }
}

pub fn Plan.set_expected(edit self, children: [ChildId], is_expected: Bool) {
  claim every id: ChildId {
    @expected.has(id) == if children.has(id) { is_expected } else { (old @expected).has(id) }
  }

  claim self == Plan { ..old self, expected: @expected }

  @expected.retain(id => not children.has(id))
  if is_expected { @expected.extend(children) }
}
