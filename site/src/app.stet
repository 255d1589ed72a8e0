import widgets/dialog
import widgets/tabs
import widgets/toasts
import ./printer { BrowserPrinter, Printer }
import ./rules/sample { is_made_up }
import ./state { Start }
import ./views/catalog { Catalog }
import ./views/children { Children }
import ./views/history { History }
import ./views/planner { Planner }
import ./views/saving { SavingWarning }

// These can't be undone, so they never happen without a yes.
claim before state.replace_library(_) { dialog.confirm returned true }
claim before state.remove_child(_) { dialog.confirm returned true }
claim before state.read_again(_, may_replace) { not may_replace or dialog.confirm returned true }

// No handler goes around the check for saved text that can't be read.
claim never uses Storage.set except [state.change, state.replace_library]

with Printer = BrowserPrinter {}

table Screen | label: Str {
  planner    | "Find books"
  history    | "Past sessions"
  children   | "Children"
  catalog    | "Books"
}

view Page() {
  var screen = Screen.planner

  // On a phone the stack is far below the shelves, and the focus scrolls to it.
  fn show_stack() {
    @screen = :planner
    Window.focus("stack")
  }

  <div class="app">
    <header>
      <img src="/icon.svg" alt=""/>
      <hgroup>
        <h1>"Books for Story Hour"</h1>
        <p>"Fresh stories and welcome old favorites, for whoever's on the rug."</p>
      </hgroup>
      <tabs.Tabs
        id="screens"
        aria-label="Screens"
        items={Screen.all}
        selected={@screen}
        on.select={@screen = value}
      >
        view label(item) { {item.label} }
      </tabs.Tabs>
    </header>
    <SavingWarning on.replace={ask_to_replace_library(:sample)}/>
    <main>
      <tabs.Panel id="screens" class="screen">
        match @screen {
          :planner => <Planner/>
          :history => <History on.stacked={show_stack()}/>
          :children => <Children/>
          :catalog => <Catalog/>
        }
      </tabs.Panel>
    </main>
    <Footer/>
    <dialog.ConfirmDialog/>
    <toasts.ToastList/>
  </div>
}

action ask_to_replace_library(start: Start) {
  skip if running

  (question, detail, accept) = match start {
    :sample => (
      "Start over?",
      "Your own books, sessions, families and loans will be replaced by the made-up ones.",
      "Replace them",
    )
    :empty => (
      "Start empty?",
      "All your books, sessions, families and loans will be removed.",
      "Remove them",
    )
  }

  if await dialog.confirm(question, detail: detail, accept: accept, is_destructive: true) {
    state.replace_library(start)
  }
}

view Footer() {
  <footer>
    if is_made_up(state.library) { "The books, families and histories are made up. " }
    "Your changes stay in this browser. "
    <button class="link" on.click={ask_to_replace_library(:sample)}>"Start over"</button>
    " · "
    <button class="link" on.click={ask_to_replace_library(:empty)}>"Start empty"</button>
  </footer>
}
