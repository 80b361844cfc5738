// Recognizes the line that begins a section, such as "Chorus:", "[Verse 2]" or "Chorus x2".
import unicode { fold_simple }
import ./lyric { is_repeat_count }

pub data Heading {
  // As it was typed.
  label: Text = "",
  // What a repeat is matched by: the label, without its capitals or its count.
  name: Text = "",
  // What's matched if no section has that name. For "{soc: Last time}" it's "chorus", and for a
  // heading without braces it's the name again.
  loose_name: Text = "",
  // The line may go on after this byte, as it does in "Intro: [G] [C]" and "[Intro] [G] [C]".
  end: Size = 0,
}

// Only these words begin a heading, so that a lyric such as "And she said:" stays a lyric.
const section_words = [
  "intro", "verse", "pre-chorus", "prechorus", "chorus", "refrain", "bridge", "solo",
  "instrumental", "interlude", "tag", "outro", "coda", "ending",
]

// Pasted songs often have non-breaking spaces, which take more bytes than plain ones.
pub fn read_heading(line: Str) -> Heading? {
  spaced = line.replace("\u{a0}", " ")
  heading = try read_spaced_heading(spaced)
  Heading { ..heading, end: line.first_chars(spaced[..heading.end].char_count()).size }
}

fn read_spaced_heading(line: Str) -> Heading? {
  whole = line.trim().trim_prefix("[").trim_suffix("]").replace(":", "")
  if section_name(whole) is some(name) {
    return Heading { label: whole, name, loose_name: name, end: line.size }
  }

  (label, rest) = try cut_label(line)
  name = try section_name(label)
  heading = Heading { label, name, loose_name: name, end: line.size - rest.size }
  if not is_repeat_count(rest) { return heading }
  Heading { ..heading, label: "{label} {rest}", end: line.size }
}

// The kinds of section that a pair of directives can fence in, as {soc} and {eoc} do a chorus.
pub table FenceKind | label: Str {
  chorus            | "Chorus"
  verse             | "Verse"
  bridge            | "Bridge"
}

// The heading that a directive gives, such as "{soc: Last time}".
pub fn fenced_heading(kind: FenceKind, label: Str) -> Heading {
  words = name_words(fold_simple(label).replace(":", " "))
  Heading {
    label: if label.is_empty() { kind.label } else { label },
    name: if words.is_empty() { kind.name } else { words.join(" ") },
    loose_name: kind.name,
  }
}

// Cuts a line after a label that's in square brackets or ends in a colon, or both.
fn cut_label(line: Str) -> (Str, Str)? {
  if line.trim_start().strip_prefix("[") is some(opened) {
    (label, some(rest)) = opened.cut(']') else return none
    return (label.trim_suffix(":").trim(), rest.trim_prefix(":").trim_start())
  }

  (label, some(rest)) = line.cut(':') else return none
  (label.trim(), rest.trim_start())
}

fn name_words(label: Str) -> List<Str> {
  label.words().list().filter(word => not is_repeat_count(word))
}

fn section_name(label: Str) -> Text? {
  lower = label.lower_ascii()

  // Every line is tried at each keystroke, so most are turned away before they're cut into words.
  if not section_words.any(word => lower.contains(word)) { return none }
  words = name_words(lower)
  kind = try words.first()
  is_plain = words.size == 1 or (words.size == 2 and words[1].parse_digits(10) is not none)
  if is_plain and section_words.has(kind) { words.join(" ") } else { none }
}

pub fn Heading.is_chorus(self) -> Bool {
  @loose_name.starts_with("chorus") or @loose_name.starts_with("refrain")
}

pub fn Heading.is_of_kind(self, kind: FenceKind) -> Bool {
  if kind is :chorus { @is_chorus() } else { @loose_name.starts_with(kind.name) }
}

// Each verse has its own words, so "Verse" alone repeats nothing.
pub fn Heading.is_new_verse(self) -> Bool { @name == "verse" and @loose_name == "verse" }

// "Chorus" can make do with "Chorus 2", but no verse can stand in for another.
pub fn Heading.can_fall_back_on(self, earlier: Heading) -> Bool {
  @loose_name != "verse"
    and (earlier.loose_name == @loose_name or earlier.loose_name.starts_with("{@loose_name} "))
}
