import widgets/dialog
import widgets/tabs
import widgets/toasts
import ./views/children { Children }
import ./views/history { History }
import ./views/planner { Planner }

table Screen | label: Str {
  planner    | "Find books"
  history    | "Past sessions"
  children   | "Children"
}

view Page() {
  var screen = Screen.planner

  <div class="app">
    <header>
      <img src="/icon.svg" alt=""/>
      <hgroup>
        <h1>"Books for Story Hour"</h1>
        <p>"Fresh stories and welcome old favorites, for whoever's on the rug."</p>
      </hgroup>
      <tabs.Tabs
        id="screens"
        aria-label="Screens"
        items={Screen.all}
        selected={@screen}
        on.select={@screen = value}
      >
        view label(item) { {item.label} }
      </tabs.Tabs>
    </header>
    <main>
      <tabs.Panel id="screens" class="screen">
        match @screen {
          :planner => <Planner/>
          :history => <History/>
          :children => <Children/>
        }
      </tabs.Panel>
    </main>
    <dialog.ConfirmDialog/>
    <toasts.ToastList/>
  </div>
}
