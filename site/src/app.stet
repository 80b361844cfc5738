// A chord sheet editor: the song's text, its sheet, and the choice of key and capo.
import uploads
import extra/panes { Pane, Panes }
import widgets/tabs
import widgets/toasts
import widgets/tooltips
import ./commands
import ./files
import ./screen { Part }
import ./session
import ./views/capo_picker { CapoPicker }
import ./views/editor { Editor }
import ./views/help { Help }
import ./views/key_picker { KeyPicker }
import ./views/paper { Paper }
import ./views/rehearsal { Rehearsal }
import ./views/top_bar { TopBar }

view Page() {
  <uploads.DropZone
    class="app"
    on.keydown={commands.press(event)}
    on.files={for file in value { files.open_file(file) }}
  >
    if screen.is_rehearsing { <Rehearsal/> } else { <Workbench/> }
    if screen.is_help_open { <Help/> }
    <toasts.ToastList/>
    <tooltips.Tooltips/>
  </uploads.DropZone>
}

view Workbench() {
  <TopBar/>
  if session.is_unreadable {
    <p class="alert warning" role="alert">
      "Your saved songs couldn't be read, so these are the samples."
    </p>
  }
  if screen.is_narrow { <OnePart/> } else { <AllParts/> }
}

const layout = [
  Pane { label: Part.text.label, size: 440, least: 220 },
  Pane { label: Part.sheet.label, least: 380 },
  Pane { label: Part.tools.label, size: 296, least: 240, most: 480, collapses: true },
]

view AllParts() {
  <main class="all-parts">
    <Panes panes={layout}>
      view pane(index) { <PartView part={Part.all[index]}/> }
    </Panes>
  </main>
}

view OnePart() {
  <main class="one-part">
    <tabs.Tabs
      id="parts"
      aria-label="Parts"
      items={Part.all}
      selected={screen.part}
      on.select={screen.show(value)}
    >
      view label(part) { {part.label} }
    </tabs.Tabs>
    <tabs.Panel id="parts"><PartView part={screen.part}/></tabs.Panel>
    if screen.part != :sheet { <div class="print-only"><Paper/></div> }
  </main>
}

view PartView(part: Part) {
  match part {
    :text => <Editor key={session.saved.id}/>
    :sheet => <div class="desk" key={session.saved.id}><Paper/></div>
    :tools => <Tools/>
  }
}

view Tools() {
  <aside class="tools">
    <h2>"Key"</h2>
    <KeyPicker/>
    <h2>"Capo"</h2>
    <CapoPicker/>
  </aside>
}
