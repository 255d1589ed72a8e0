// The form for a family that's new to story hour.
import unicode
import widgets/combobox
import widgets/dialog
import ../state

pub view FamilyDialog(on.close) {
  var name = ""
  var children: List<combobox.Option> = []
  var is_incomplete = false

  fn save() {
    family_name = unicode.trim(@name)
    @is_incomplete = family_name.is_empty() or @children.is_empty()
    if @is_incomplete { return }
    state.welcome_family(family_name, @children.map(child => child.label))
    on.close()
  }

  <dialog.AlertDialog aria-label="A new family" on.close={on.close()}>
    <h2>"A new family"</h2>
    <form on.submit={save()}>
      <label>"Family name" <input autofocus autocomplete="off" value={edit @name}/></label>
      <div class="labeled">
        <label for="child-names">"Children's names"</label>
        <combobox.MultiSelect
          id="child-names"
          allows_custom={true}
          options={[]}
          chosen={@children}
          on.change={@children = value}
        />
        <small class="muted">"Put a comma between siblings. Every book will be new to them."</small>
      </div>
      if @is_incomplete {
        <p class="danger" role="alert">"Give the family's name, and at least one child's."</p>
      }
      <footer>
        <button type="button" on.click={on.close()}>"Cancel"</button>
        <button class="primary">"Add to the rug"</button>
      </footer>
    </form>
  </dialog.AlertDialog>
}
