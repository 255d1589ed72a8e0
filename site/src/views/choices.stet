// The theme, the day, the room and the filters.
import icons { Icon }
import time { Date }
import ../rules/books { PictureSize, Theme }
import ../rules/listeners { max_rest_weeks }
import ../rules/wishes { JoiningIn, Length, Room, Wishes }
import ../state
import ./dates
import ./tally { DotKey }

table theme_icon(theme: Theme) -> icons.Drawing {
  :animals  => icons.paw_print
  :bedtime  => icons.moon_star
  :weather  => icons.cloud_sun_rain
  :vehicles => icons.bus
  :food     => icons.apple
  :feelings => icons.heart
}

table least_pictures_label(size: PictureSize) -> Str {
  :small  => "Any that fit"
  :medium => "Medium or big"
  :big    => "Big only"
}

pub view Choices() {
  <section class="choices" aria-label="What to look for">
    <Themes/>
    <div class="fields"><DayField/><RoomField/><Filters/><RestField/></div>
    <Summary/>
  </section>
}

view Themes() {
  <div class="themes" role="group" aria-label="Theme">
    <ThemeButton theme={none}><Icon name={icons.library_big}/>"Any theme"</ThemeButton>
    for theme in Theme.all {
      <ThemeButton theme={theme}><Icon name={theme_icon(theme)}/>{theme.label}</ThemeButton>
    }
  </div>
}

view ThemeButton(theme: Theme?, children: view()) {
  <button
    aria-pressed={state.wishes.theme == theme}
    on.click={state.set_wishes(Wishes { ..state.wishes, theme })}
  >
    children()
  </button>
}

// A date passes through other dates as it's typed, so the field keeps its own until it's left.
view DayField() {
  var typed: Date? = state.group.day

  task follow_the_plan {
    restart on state.group.day

    @typed = state.group.day
  }

  <label>
    "Day"
    <input
      type="date"
      aria-label="Day"
      min="{state.today}"
      value={edit @typed}
      on.input={if @typed is some(day) and day >= state.today { state.set_day(day) }}
      on.blur={@typed = state.group.day}
    />
    if @typed != state.group.day {
      <small role="alert">
        "Pick today or later. This is still for {dates.brief(state.group.day)}."
      </small>
    }
  </label>
}

view RoomField() {
  <label>
    "Room"
    <select
      value={state.wishes.room}
      on.change={state.set_wishes(Wishes { ..state.wishes, room: value })}
    >
      for room in Room.all {
        <option value={room.name}>"{room.label} ({room.seats})"</option>
      }
    </select>
  </label>
}

view Filters() {
  live wishes = state.wishes

  <label>
    "Reading time"
    <select
      value={@wishes.length}
      on.change={state.set_wishes(Wishes { ..@wishes, length: value })}
    >
      for length in Length.all { <option value={length.name}>{length.label}</option> }
    </select>
  </label>
  <label>
    "Picture size"
    <select
      value={@wishes.least_pictures}
      on.change={state.set_wishes(Wishes { ..@wishes, least_pictures: value })}
    >
      for size in PictureSize.all {
        <option value={size.name}>{least_pictures_label(size)}</option>
      }
    </select>
  </label>
  <label>
    "Chances to join in"
    <select
      value={@wishes.joining_in}
      on.change={state.set_wishes(Wishes { ..@wishes, joining_in: value })}
    >
      for amount in JoiningIn.all { <option value={amount.name}>{amount.label}</option> }
    </select>
  </label>
}

view RestField() {
  <label>
    "Rest a book for"
    <select value={state.plan.rest_weeks} on.change={state.set_rest_weeks(value)}>
      for weeks in 1..=max_rest_weeks {
        <option value="{weeks}">{weeks.with_noun("week", "weeks")}</option>
      }
    </select>
  </label>
}

view Summary() {
  live room = state.wishes.room
  live narrowing = state.wishes.narrowing(state.collection.books)

  if state.group.children.size > @room.seats {
    <p class="alert warning crowded">
      "The {@room.label.lower_ascii()} seats {@room.seats}, and you're expecting {state.group.children.size}."
    </p>
  }
  <div class="summary">
    <p class="narrowing" role="status">
      <strong>{@narrowing.shown.with_noun("book", "books")}</strong>
      if @narrowing.too_small_for_room > 0 {
        " · {@narrowing.too_small_for_room} more too small for the room"
      }
      if @narrowing.filtered_out > 0 { " · {@narrowing.filtered_out} filtered out" }
    </p>
    if state.wishes != state.wishes.without_filters() {
      <button class="link" on.click={state.set_wishes(state.wishes.without_filters())}>
        "Clear filters"
      </button>
    }
    <div class="end"><DotKey/></div>
  </div>
}
