import widgets/toasts
import ./views/planner { Planner }

view Page() {
  <div class="app">
    <header>
      <img src="/icon.svg" alt=""/>
      <hgroup>
        <h1>"Books for Story Hour"</h1>
        <p>"Fresh stories and welcome old favorites, for whoever's on the rug."</p>
      </hgroup>
    </header>
    <main><Planner/></main>
    <toasts.ToastList/>
  </div>
}
