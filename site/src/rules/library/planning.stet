// Setting the plan, and working out who's coming and which books are in on its day.
part of library

pub fn Library.set_expected(edit self, children: [ChildId], is_expected: Bool) {
  @plan.set_expected(children, is_expected)
}

pub fn Library.set_day(edit self, day: Date) { @plan.chosen_day = day }
pub fn Library.set_wishes(edit self, wishes: Wishes) { @plan.wishes = wishes }
pub fn Library.set_rest_weeks(edit self, weeks: RestWeeks) { @plan.rest_weeks = weeks }

pub fn Library.group(self, today: Date) -> Group {
  claim result.sessions == @sessions and result.day == @plan.day(today)
  claim result.rest_weeks == @plan.rest_weeks

  // Nobody is counted twice, and nobody who has left is counted at all.
  claim have_distinct_ids(result.children)
  claim every child in result.children {
    any family in @families { family.children.has(child) }
  }

  claim every child in result.children { @plan.expected.has(child.id) }
  claim every family in @families {
    every child in family.children { result.children.has(child) == @plan.expected.has(child.id) }
  }

  proof children_are_distinct(@families)
  Group {
    children: @children().filter(child => @plan.expected.has(child.id)),
    day: @plan.day(today),
    rest_weeks: @plan.rest_weeks,
    sessions: @sessions,
  }
}

pub fn Library.stock(self, today: Date) -> Stock {
  // The loans are judged for the same day as the listeners.
  claim result.loans == @loans and result.day == @group(today).day and result.today == today

  Stock { loans: @loans, day: @plan.day(today), today }
}
