import time { Date }
import ./books { Book }
import ./families { Child, ChildId }
import ./listeners { Group }
import ./loans { Loan, Stock }
import ./sessions { Session }

pub const today = Date { year: 2027, month: 1, day: 8 }

pub fn in_days(count: Int) -> Date { today.plus_days(count) else panic("no such day") }

pub fn session(days_ago: Int, books: List<Book>, children: [Int]) -> Session {
  Session { id: 0, day: in_days(-days_ago), books, children: children.map(id => ChildId(id)) }
}

// The children's ids run from 1 to `size`, and books rest for four weeks.
pub fn group_of(size: Size, sessions: List<Session>) -> Group {
  children = List.filled_by(size, i => Child { id: ChildId(i + 1), name: "Child {i + 1}" })
  Group { children, day: today, rest_weeks: 4, sessions }
}

pub fn stock_with(loans: List<Loan>, days_ahead: Int = 0) -> Stock {
  Stock { loans, day: in_days(days_ahead), today }
}

pub const all_in = stock_with([])
