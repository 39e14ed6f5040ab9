// The pane beside the reading, where its quotations and hyphens are worked on.
import icons { Icon }
import widgets/tabs
import ../reading/layout { Layout }
import ../state/desk
import ./entry_card { EntryCard }
import ./mends { AllMends }
import ./quote_editor { QuoteEditor }

type Tab = quotations | hyphens

pub view Bench() {
  layout = desk.layout else return

  <div id="workbench" class="bench" tabindex="-1" key={desk.open_entry?.id}>
    if desk.open_entry is some(entry) {
      <QuoteEditor entry={entry} layout={layout}/>
    } else {
      <Lists layout={layout}/>
    }
  </div>
}

view Lists(layout: Layout) {
  var selected = Tab.quotations

  waiting = layout.mended_hyphens.count(found => not found.is_approved)

  <tabs.Tabs
    id="bench"
    aria-label="This reading"
    items={Tab.all}
    selected={@selected}
    on.select={@selected = value}
  >
    view label(tab) {
      match tab {
        :quotations => "Quotations ({desk.entries.size})"
        :hyphens => if waiting > 0 { "Hyphens ({waiting} to approve)" } else { "Hyphens" }
      }
    }
  </tabs.Tabs>
  <tabs.Panel id="bench">
    match @selected {
      :quotations => <Quotations/>
      :hyphens => <AllMends hyphens={layout.mended_hyphens}/>
    }
  </tabs.Panel>
}

view Quotations() {
  if desk.entries.is_empty() {
    <div class="empty">
      <Icon name={icons.highlighter}/>
      <h2>"Clip a passage"</h2>
      <p>
        "Drag across it, or pick its first word and then its last. It can run over a page break."
      </p>
    </div>
  }
  <ul class="entries">
    for entry in desk.entries {
      <li><EntryCard entry={entry} on.click={desk.open_quote(entry)}/></li>
    }
  </ul>
}
