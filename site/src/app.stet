// A chord sheet editor: the song's text, its sheet, and the choice of key and capo.
import extra/panes { Pane, Panes }
import widgets/toasts
import widgets/tooltips
import ./session
import ./views/capo_picker { CapoPicker }
import ./views/editor { Editor }
import ./views/key_picker { KeyPicker }
import ./views/paper { Paper }
import ./views/top_bar { TopBar }

const layout = [
  Pane { label: "Text", least: 220 },
  Pane { label: "Sheet", least: 260 },
  Pane { label: "Key and capo", size: 300, least: 240, most: 480, collapses: true },
]

view Page() {
  <div class="app">
    <TopBar/>
    if session.is_unreadable {
      <p class="alert warning" role="alert">
        "Your saved songs couldn't be read, so these are the samples."
      </p>
    }
    <main>
      <Panes panes={layout}>
        view pane(index) {
          match index {
            0 => <Editor key={session.saved.id}/>
            1 => <div class="desk"><Paper/></div>
            else => <aside class="tools">
              <h2>"Key"</h2><KeyPicker/><h2>"Capo"</h2><CapoPicker/>
            </aside>
          }
        }
      </Panes>
    </main>
    <toasts.ToastList/>
    <tooltips.Tooltips/>
  </div>
}
