import icons { Icon }
import widgets/menus
import ./negation_list { NegationList }

type Opened = negations

pub view MainMenu() {
  var opened: Opened? = none

  <menus.Menu class="ghost icon" aria-label="Menu">
    view label() { <Icon name={icons.menu}/> }
    <menus.MenuItem on.click={@opened = :negations}>"Edit the listed negations"</menus.MenuItem>
  </menus.Menu>
  match @opened {
    some(:negations) => <NegationList on.close={@opened = none}/>
    none => {}
  }
}
