// How a day is written. package.stet lets no other file do that, so none can leave out a year.
import locale
import messages { DateStyle }
import time { Date }
import ../state

pub fn with_year(day: Date) -> Text { locale.date(day) }
pub fn in_full(day: Date) -> Text { locale.date(day, :full) }

// These two give a year only if it's needed.
pub fn brief(day: Date) -> Text { locale.date(day, style_for([day], state.today)) }

pub fn span(from: Date, to: Date) -> Text {
  style = style_for([from, to], state.today)
  "{locale.date(from, style)} to {locale.date(to, style)}"
}

// Whether `brief` gives this day's year.
pub fn needs_year(day: Date) -> Bool { style_for([day], state.today) == :medium }

// Days that are shown together all give their years, or none does.
fn style_for(days: [Date], today: Date) -> DateStyle {
  claim result is :medium | :month_and_day
  claim (result == :medium) == any day in days { day.year != today.year }

  if days.all(day => day.year == today.year) { :month_and_day } else { :medium }
}
