// The main screen, on which a story hour is planned.
import ../state
import ./choices { Choices }
import ./printout { Printout }
import ./rug { Rug }
import ./shelves { Shelves }
import ./stack { StackPanel }

pub view Planner() {
  <div class="planner">
    <div class="across"><Rug/></div>
    <div class="finder">
      <Choices/>
      <Shelves/>
      <button class="jump" on.click={Window.scroll_to("stack")}>
        "Your stack ({state.stack.size})"
      </button>
    </div>
    <div class="beside"><StackPanel/></div>
  </div>
  <Printout/>
}
