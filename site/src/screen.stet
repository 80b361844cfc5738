// Which parts of the page are showing.

pub table Part | label: Str {
  text         | "Text"
  sheet        | "Sheet"
  tools        | "Key and capo"
}

// A narrow window shows one part at a time.
const narrow = "screen and (max-width: 56rem)"
pub var is_narrow = Window.matches_media(narrow)
pub var part = Part.sheet

task follow_width {
  loop {
    await Window.wait_for(["resize"])
    @is_narrow = Window.matches_media(narrow)
  }
}

pub fn show(chosen: Part) { @part = chosen }

// In a rehearsal, the sheet fills the window.
pub var is_rehearsing = false

pub fn begin_rehearsal() { @is_rehearsing = true }

pub fn end_rehearsal() {
  @is_rehearsing = false
  Window.focus("rehearse")
}

pub var is_help_open = false

pub fn set_help_open(is_open: Bool) { @is_help_open = is_open }
