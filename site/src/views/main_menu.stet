import icons { Icon }
import widgets/menus
import ./backups { Backups }
import ./negation_list { NegationList }

type Opened = nothing | negations | backups

pub view MainMenu() {
  var opened = Opened.nothing

  <menus.Menu class="ghost icon" aria-label="Menu">
    view label() { <Icon name={icons.menu}/> }
    <menus.MenuItem on.click={@opened = :negations}>"Edit the listed negations"</menus.MenuItem>
    <menus.MenuItem on.click={@opened = :backups}>"Back up or restore"</menus.MenuItem>
  </menus.Menu>
  match @opened {
    :nothing => {}
    :negations => <NegationList on.close={@opened = :nothing}/>
    :backups => <Backups on.close={@opened = :nothing}/>
  }
}
