import widgets/dialog
import widgets/tabs
import widgets/toasts
import ./printer { BrowserPrinter, Printer }
import ./state
import ./views/catalog { Catalog }
import ./views/children { Children }
import ./views/history { History }
import ./views/planner { Planner }
import ./views/saving { SavingWarning }

// These can't be undone, so they never happen without a yes.
claim before state.start_over() { dialog.confirm returned true }
claim before state.remove_child(_) { dialog.confirm returned true }

// No handler goes around the check for saved text that can't be read.
claim never uses Storage.set except [state.change, state.start_over]

with Printer = BrowserPrinter {}

table Screen | label: Str {
  planner    | "Find books"
  history    | "Past sessions"
  children   | "Children"
  catalog    | "Books"
}

view Page() {
  var screen = Screen.planner

  <div class="app">
    <header>
      <img src="/icon.svg" alt=""/>
      <hgroup>
        <h1>"Books for Story Hour"</h1>
        <p>"Fresh stories and welcome old favorites, for whoever's on the rug."</p>
      </hgroup>
      <tabs.Tabs
        id="screens"
        aria-label="Screens"
        items={Screen.all}
        selected={@screen}
        on.select={@screen = value}
      >
        view label(item) { {item.label} }
      </tabs.Tabs>
    </header>
    <SavingWarning on.replace={start_over()}/>
    <main>
      <tabs.Panel id="screens" class="screen">
        match @screen {
          :planner => <Planner/>
          :history => <History/>
          :children => <Children/>
          :catalog => <Catalog/>
        }
      </tabs.Panel>
    </main>
    <Footer/>
    <dialog.ConfirmDialog/>
    <toasts.ToastList/>
  </div>
}

action start_over() {
  skip if running

  detail = "Your own sessions, families and loans will be replaced by the made-up ones."
  if await dialog.confirm(
    "Start over?",
    detail: detail,
    accept: "Replace them",
    is_destructive: true,
  ) {
    state.start_over()
  }
}

view Footer() {
  <footer>
    "The books, families and histories are made up. Your changes stay in this browser. "
    <button class="link" on.click={start_over()}>"Start over"</button>
  </footer>
}
