// A drawing of a toddler. Their looks come from their id and their family's, so they're the same
// everywhere, and siblings look alike.
import ../rules/families { ChildId }
import ../state

pub type Mood = happy | amazed | sleepy

const skins: List<Literal> = [
  "#c68a5b", "#96603f", "#e3ac7f", "#f8d5b8", "#b57a4e", "#f8d5b8", "#f3c6a0",
]

const hairs: List<Literal> = [
  "#6b4226", "#231c1c", "#c99a3f", "#b5562b", "#2e2320", "#4a2f22", "#231c1c", "#2e2320",
]

const shirts: List<Literal> = [
  "#e8694a", "#f2b134", "#6fb7d8", "#ee9bb0", "#9bc46a", "#a98fd6", "#f08f3e",
]

pub view Face(child: ChildId, mood: Mood = :happy) {
  id = Int(child)
  family = state.library.families.first_where(it => it.child_ids().has(child))?.id else id

  <svg viewBox="0 0 48 54" aria-hidden="true">
    <path d="M8 54v-2a16 15 0 0 1 32 0v2z" fill={shirts[id.floor_mod(shirts.size)]}/>
    <g fill={skins[family.floor_mod(skins.size)]}>
      <circle cx="9" cy="27" r="3.2"/>
      <circle cx="39" cy="27" r="3.2"/>
      <circle cx="24" cy="25" r="15"/>
    </g>
    <g fill={hairs[family.floor_mod(hairs.size)]}><Hair cut={id.floor_mod(5)}/></g>
    <g fill="#ee6f5e" opacity="0.4">
      <circle cx="14.5" cy="30.5" r="2.6"/>
      <circle cx="33.5" cy="30.5" r="2.6"/>
    </g>
    <Expression mood={mood}/>
  </svg>
}

view Hair(cut: Int) {
  match cut {
    0 | 4 => <path d="M8.6 25a15.5 16.5 0 1 1 30.8 0q-3-4-5-9q-10 7-22 4z"/>
    1 => <path d="M6 34q-3-26 18-26t18 26q-3 2-5 1q2-9-1-16h-24q-3 7-1 16q-2 1-5-1z"/>
    3 => <path d="M9 23q0-13 13-14q-1-4 4-6q-1 3 1 6q12 2 12 14q-5-8-15-7q-10-1-15 7z"/>
    else => {
      <circle cx="10" cy="11" r="6"/>
      <circle cx="38" cy="11" r="6"/>
      <path d="M9 24a15 15 0 0 1 30 0q-10-2-15-9q-5 7-15 9z"/>
    }
  }
}

view Expression(mood: Mood) {
  match mood {
    :happy => {
      <path class="eyes" d="M18.5 25.5v.6m11-.6v.6"/>
      <path class="line" d="M19.5 31.5q4.5 4.5 9 0"/>
    }
    :amazed => {
      <path class="eyes" d="M18.5 24.5v1.8m11-1.8v1.8"/>
      <circle class="mouth" cx="24" cy="33" r="2.2"/>
    }
    :sleepy => {
      <path class="line" d="M16 25.5q2.5 2.5 5 0m6 0q2.5 2.5 5 0"/>
      <ellipse class="mouth" cx="24" cy="33.5" rx="2.4" ry="3.2"/>
    }
  }
}
