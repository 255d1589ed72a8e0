// The rug, where the librarian ticks the families that she expects.
import ../rules/families { Family }
import ../state
import ./face { Face }
import ./family_dialog { FamilyDialog }

pub view Rug() {
  var is_adding = false
  live everyone = state.library.children().map(child => child.id)
  live size = state.group.children.size

  <section class="rug" aria-labelledby="rug-title">
    <header>
      <h2 id="rug-title">"Who's coming?"</h2>
      <p class="headcount" role="status">"{@size.with_noun("child", "children")} expected"</p>
      <small class="wide-only">"A sibling staying home? Click their face."</small>
      <div class="row">
        <button class="small" on.click={state.set_expected(@everyone, true)}>"Everyone"</button>
        <button class="small" on.click={state.set_expected(@everyone, false)}>"No one"</button>
        <button class="small" on.click={@is_adding = true}>"Add a family"</button>
      </div>
    </header>
    <ul>
      for family in state.library.families { <FamilySpot family={family}/> }
    </ul>
  </section>
  if @is_adding { <FamilyDialog on.close={@is_adding = false}/> }
}

// The tick is for the whole family, and a face is for one child, as when a sibling stays home.
view FamilySpot(family: Family) {
  live is_coming = family.children.any(child => state.plan.expected.has(child.id))

  <li class.coming={@is_coming}>
    <div class="children">
      for child in family.children {
        is_expected = state.plan.expected.has(child.id)
        <button
          class="plain child"
          aria-pressed={is_expected}
          tabindex={if family.children.size == 1 { -1 } else { 0 }}
          on.click={state.set_expected([child.id], not is_expected)}
        >
          <Face child={child.id}/>
          <span>{child.name}</span>
        </button>
      }
    </div>
    <label>
      <input
        type="checkbox"
        checked={@is_coming}
        on.change={state.set_expected(family.child_ids(), checked)}
      />
      <span>{family.name}</span>
    </label>
  </li>
}
