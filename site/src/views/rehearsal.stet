// The sheet alone, in large type, which can scroll by itself while both hands are busy.
import browser
import icons { Icon }
import ../screen
import ./paper { Paper }

var text_pixels = if screen.is_narrow { 20 } else { 26 }
var pixels_a_second = 15

pub view Rehearsal() {
  var is_scrolling = false

  task scroll {
    run while @is_scrolling

    await scroll_to_end(document.element("main.desk"))
    @is_scrolling = false
  }

  <main class="desk" tabindex="0" style.--sheet-size="{@text_pixels}px"><Paper/></main>
  <footer>
    <button class="primary" autofocus on.click={@is_scrolling = not @is_scrolling}>
      if @is_scrolling {
        <Icon name={icons.pause}/> "Pause"
      } else {
        <Icon name={icons.play}/> "Scroll"
      }
    </button>
    <label>"Speed" <input type="range" min="3" max="60" value={edit @pixels_a_second}/></label>
    <label>"Text size" <input type="range" min="14" max="44" value={edit @text_pixels}/></label>
    <button on.click={screen.end_rehearsal()}>"Done"</button>
  </footer>
}

fn scroll_to_end(box: HTMLElement) {
  // A browser only scrolls by whole pixels, so the fractions are saved up.
  var owed = 0.0
  var last_frame = await Window.next_frame()
  if is_at_end(box) { box.scroll_top = 0 }
  while not is_at_end(box) {
    now = await Window.next_frame()

    // A hidden tab gets no frames, and shouldn't leap ahead when it's shown again.
    owed += F64(@pixels_a_second) * min(now - last_frame, 250.0) / 1000.0
    last_frame = now
    if owed < 1.0 { continue }
    box.scroll_top = box.scroll_top + owed.floor()
    owed -= owed.floor()
  }
}

fn is_at_end(box: HTMLElement) -> Bool {
  box.scroll_top + 1.0 >= F64(box.scroll_height - box.client_height)
}
