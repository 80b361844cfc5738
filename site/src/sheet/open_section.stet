// The section that's being read, with the rules for one that's fenced in by directives such as
// {soc} and {eoc}.
import ./heading { FenceKind, Heading, fenced_heading }
import ./line_kind { TypedLines }
import ./lyric { Span }
import ./song { Line, Section }

// Where a heading or an opening directive stands. `line_under` doesn't count asides.
pub data Opener { span: Span, line_under: Size }

// A directive with no label of its own takes one from a heading.
data Fence { kind: FenceKind, takes_label: Bool }

pub type OpenSection {
  pub readonly section: Section = Section {},
  // A section with no heading has none. If both a heading and a directive open it, it's the lower.
  pub readonly opener: Opener? = none,
  fence: Fence? = none,
}
  claim not @section.is_repeat

pub fn OpenSection.new() -> OpenSection { OpenSection {} }

pub fn OpenSection.headed(heading: Heading, opener: Opener) -> OpenSection {
  OpenSection { section: Section { heading, heading_line: opener.span.line }, opener }
}

pub fn OpenSection.fenced(kind: FenceKind, label: Str, opener: Opener) -> OpenSection {
  OpenSection {
    ..OpenSection.headed(fenced_heading(kind, label), opener),
    fence: Fence { kind, takes_label: label.is_empty() },
  }
}

pub fn OpenSection.is_fenced(self) -> Bool { @fence is not none }

pub fn OpenSection.is_opened_just_above(self, line: Size) -> Bool { @opener?.line_under == line }

pub fn OpenSection.add(edit self, take line: Line) { @section.lines.push(line) }

pub fn OpenSection.note_blank_line(edit self, line: Size) {
  if @is_opened_just_above(line) and not @section.has_music() { @section.is_spaced = true }
}

// A lone heading just above or just under an unlabelled directive of its own kind is its label, and
// then the two open one section.
pub fn OpenSection.joined_with(self, next: OpenSection) -> OpenSection? {
  opener = try next.opener
  if not @is_opened_just_above(opener.span.line) or not @section.lines.is_empty() { return none }
  if @is_fenced() == next.is_fenced() { return none }
  fence = @fence else try next.fence
  label = if @is_fenced() { next.section } else { @section }
  if not fence.takes_label or not label.heading.is_of_kind(fence.kind) { return none }
  OpenSection {
    section: Section { ..label, heading: fenced_heading(fence.kind, label.heading.label) },
    opener,

    // A label from above still gives way to one from under.
    fence: Fence { ..fence, takes_label: next.is_fenced() },
  }
}

// The section as it was typed. A directive whose words are all under later headings heads nothing,
// so that it won't be taken for a repeat.
pub fn OpenSection.close(take self, typed: TypedLines) -> Section {
  if @is_fenced()
      and not @section.has_music()
      and @opener is some(opener)
      and has_music_before_closing(typed, opener.line_under) {
    return without_heading(take @section)
  }

  take @section
}

// Whether a closing directive comes before any opening one, with words or chords on the way.
fn has_music_before_closing(typed: TypedLines, from: Size) -> Bool {
  var has_music = false
  for number in from..typed.kinds.size {
    match typed.kinds[number] {
      :directive(:closing) => return has_music
      :directive(:opening(_, _)) => return false
      else => has_music = has_music or typed.has_music_on(number)
    }
  }

  false
}

// A label that says more than its kind stays, as a comment.
fn without_heading(take section: Section) -> Section {
  Heading { label, loose_name, .. } = replace(edit section.heading, Heading {})
  if label.lower_ascii() != loose_name {
    section.lines.insert(0, :comment(label, section.heading_line))
  }

  section
}
