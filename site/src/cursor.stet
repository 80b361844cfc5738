// Ties the text field's selection to the sheet, in both directions.
import browser
import ./screen
import ./sheet/lyric { Span }

// What's selected in the field, while that has the focus. A selection of several lines is none.
var selection: Span? = none

pub fn is_in(span: Span) -> Bool {
  selected = @selection else return false
  selected.line == span.line
    and span.start <= selected.start < span.end
    and selected.end <= span.end
}

fn find_field() -> HTMLTextAreaElement? {
  (try document.get_element_by_id("source")).as<HTMLTextAreaElement>()
}

task follow_selection {
  document.on_selectionchange(_ => read_selection())
  document.on_focusout(_ => @selection = none)
  await until false
}

fn read_selection() {
  @selection = none
  field = find_field() else return
  if not field.matches(":focus") { return }

  // The browser counts in UTF-16 units, and a span counts bytes.
  before = String.slice(field.value, 0, field.selection_start)
  selected = String.slice(field.value, field.selection_start, field.selection_end)
  if selected.has('\n') { return }
  start = (before.cut_last('\n').1 else before).size
  @selection = Span { line: before.count("\n"), start, end: start + selected.size }
}

// Selects a span in the field, and scrolls to it.
pub action select(span: Span) {
  restart if running

  screen.show(:text)
  await next_draw()
  field = find_field() else return
  text = field.value
  line_start = text.split_inclusive('\n')[..span.line].sum(line => line.size)
  start = text.first_bytes(line_start + span.start).utf16_size()
  end = text.first_bytes(line_start + span.end).utf16_size()

  // A browser scrolls to a field's caret as it takes the focus, but not to its selection.
  field.blur()
  field.set_selection_range(end, end)
  field.focus()
  field.set_selection_range(start, end)
  read_selection()
}

// The field's selection, in the browser's units, and how far it's scrolled.
pub type Place { start: Int, end: Int, has_focus: Bool, left: F64, top: F64 }

const scrolling_box = ".code-field"

pub fn find_place() -> Place? {
  field = try find_field()
  box = try field.closest(scrolling_box)
  Place {
    start: field.selection_start,
    end: field.selection_end,
    has_focus: field.matches(":focus"),
    left: box.scroll_left,
    top: box.scroll_top,
  }
}

pub fn return_to(place: Place) {
  field = find_field() else return
  field.set_selection_range(place.start, place.end)
  if place.has_focus { field.focus(prevent_scroll: true) }
  if field.closest(scrolling_box) is some(box) { box.scroll_to(place.left, place.top) }
}

// Scrolls the sheet to the line that the caret is on.
pub action show_on_sheet() {
  restart if running

  await next_draw()
  read_selection()
  selected = @selection else return
  lyric = document.query_selector(".lyric[data-line='{selected.line}']") else return
  lyric.scroll_into_view(block: :nearest)
}
