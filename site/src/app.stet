import widgets/dialog
import widgets/tabs
import widgets/toasts
import ./printer { BrowserPrinter, Printer }
import ./state
import ./views/children { Children }
import ./views/history { History }
import ./views/planner { Planner }
import ./views/saving { SavingWarning }

with Printer = BrowserPrinter {}

table Screen | label: Str {
  planner    | "Find books"
  history    | "Past sessions"
  children   | "Children"
}

view Page() {
  var screen = Screen.planner

  <div class="app">
    <header>
      <img src="/icon.svg" alt=""/>
      <hgroup>
        <h1>"Books for Story Hour"</h1>
        <p>"Fresh stories and welcome old favorites, for whoever's on the rug."</p>
      </hgroup>
      <tabs.Tabs
        id="screens"
        aria-label="Screens"
        items={Screen.all}
        selected={@screen}
        on.select={@screen = value}
      >
        view label(item) { {item.label} }
      </tabs.Tabs>
    </header>
    <SavingWarning/>
    <main>
      <tabs.Panel id="screens" class="screen">
        match @screen {
          :planner => <Planner/>
          :history => <History/>
          :children => <Children/>
        }
      </tabs.Panel>
    </main>
    <Footer/>
    <dialog.ConfirmDialog/>
    <toasts.ToastList/>
  </div>
}

view Footer() {
  action start_over() {
    skip if running

    detail = "Your own sessions, families and loans will be replaced by the made-up ones."
    if await dialog.confirm(
      "Start over?",
      detail: detail,
      accept: "Replace them",
      is_destructive: true,
    ) {
      state.start_over()
    }
  }

  <footer>
    "The books, families and histories are made up. Your changes stay in this browser. "
    <button class="link" on.click={start_over()}>"Start over"</button>
  </footer>
}
