// How many of the group a book is new to, as a dot for each child and in words.
import ../rules/listeners { Tally }

pub fn tally_text(tally: Tally) -> Text { "{tally.new} new · {tally.returning()} returning" }

pub view TallyDots(tally: Tally) {
  label = "{tally.new} new, {tally.rested} ready for it again, {tally.recent} heard it recently"

  <span class="dots" role="img" aria-label={label}>
    for _i in 0..tally.new { <i class="dot is-new"></i> }
    for _i in 0..tally.rested { <i class="dot is-rested"></i> }
    for _i in 0..tally.recent { <i class="dot is-recent"></i> }
  </span>
}

pub view DotKey() {
  <p class="key">
    "Open a cover for names. Each dot is a child:"
    <span><i class="dot is-new"></i>"new to it"</span>
    <span><i class="dot is-rested"></i>"ready for it again"</span>
    <span><i class="dot is-recent"></i>"heard it recently"</span>
  </p>
}
