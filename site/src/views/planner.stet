// The main screen, on which a story hour is planned.
import ./choices { Choices }
import ./rug { Rug }
import ./shelves { Shelves }

pub view Planner() {
  <div class="planner">
    <div class="across"><Rug/></div>
    <div class="finder"><Choices/><Shelves/></div>
  </div>
}
