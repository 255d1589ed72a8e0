// What the stack as a whole will be like for this group.
import icons { Icon }
import locale
import ../rules/picks { comfortable_minutes, total_minutes }
import ../state

pub view Verdict() {
  live left_out = state.group.with_nothing_new(state.stack).map(child => state.name_of(child))
  live too_recent = state.stack.filter(book => state.group.tally(book.id).shelf() == :too_recent)

  <ul class="bare verdict" aria-live="polite">
    if not @left_out.is_empty() {
      <li class="is-rested">
        <Icon name={icons.repeat}/>"Nothing new for {locale.list(@left_out)}."
      </li>
    } else if not state.group.children.is_empty() {
      <li class="is-new"><Icon name={icons.sparkles}/>"Every child hears something new."</li>
    }
    for book in @too_recent {
      <li class="is-recent">
        <Icon name={icons.hourglass}/>"“{state.title_of(book)}” could use a longer rest."
      </li>
    }
    for book in state.stack if not state.wishes.room.can_see(book) {
      <li class="is-rested">
        <Icon name={icons.glasses}/>"“{state.title_of(book)}” will be hard to see in this room."
      </li>
    }
    if total_minutes(state.stack) > comfortable_minutes {
      <li class="is-rested">
        <Icon name={icons.clock}/>"That's over {comfortable_minutes} minutes. Plan a wiggle break."
      </li>
    }
  </ul>
}
