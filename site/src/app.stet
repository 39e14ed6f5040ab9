import icons { Icon }
import site
import widgets/dialog
import widgets/tabs
import widgets/toasts
import widgets/tooltips
import ./entry { Entry }
import ./reading/reading { Reading }
import ./state/desk
import ./state/library
import ./views/add_reading { AddReading }
import ./views/chapters_screen { ChaptersScreen }
import ./views/commands { UndoButtons }
import ./views/desk_screen { DeskScreen }
import ./views/export_screen { ExportScreen }
import ./views/main_menu { MainMenu }
import ./views/welcome { Welcome }

const config = site.Config { base: "./" }

table Screen | label: Str {
  desk       | "Clip"
  chapters   | "Chapters"
  exporting  | "Export"
}

var screen = Screen.desk

view Page() {
  <div class="app" on.keydown={commands.press(event)}>
    <TopBar/>
    <main>
      if library.is_unreadable {
        <p class="alert danger" role="alert">
          "Your saved work couldn’t be read. You can restore a backup from the menu."
        </p>
      }
      if library.is_loading {
        <p class="empty" aria-busy="true">"Opening your readings…"</p>
      } else if desk.reading is some(reading) {
        <Screens reading={reading}/>
      } else {
        <Welcome/>
      }
    </main>
    <AddReading/>
    <dialog.ConfirmDialog/>
    <toasts.ToastList/>
    <tooltips.Tooltips/>
  </div>
}

view TopBar() {
  <header class="top">
    <h1><Icon name={icons.quote}/><span>"Honest Quote Clipper"</span></h1>
    if desk.reading is not none {
      <tabs.Tabs
        id="screens"
        class="screens"
        aria-label="Screens"
        items={Screen.all}
        selected={@screen}
        on.select={@screen = value}
      >
        view label(screen) { {screen.label} }
      </tabs.Tabs>
    }
    <div class="tools">
      if desk.reading is not none { <UndoButtons/> }
      if not library.is_loading { <MainMenu/> }
    </div>
  </header>
}

view Screens(reading: Reading) {
  <tabs.Panel id="screens" class="screen">
    match @screen {
      :desk => <DeskScreen reading={reading}/>
      :chapters => <ChaptersScreen on.open={open_on_desk(value)}/>
      :exporting => <ExportScreen on.open={open_on_desk(value)}/>
    }
  </tabs.Panel>
}

fn open_on_desk(entry: Entry) {
  @screen = :desk
  desk.open_quote(entry)
}
