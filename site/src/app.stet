// A chord sheet editor: the song's text is on one side, and its sheet is on the other.
import extra/panes { Pane, Panes }
import ./views/editor { Editor }
import ./views/paper { Paper }

const layout = [
  Pane { label: "Text", size: 400, least: 220, collapses: true },
  Pane { label: "Sheet", least: 260 },
]

view Page() {
  <div class="app">
    <main>
      <Panes panes={layout}>
        view pane(index) {
          if index == 0 { <Editor/> } else { <div class="desk"><Paper/></div> }
        }
      </Panes>
    </main>
  </div>
}
