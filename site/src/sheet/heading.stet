// Recognizes the line that begins a section, such as "Chorus:", "[Verse 2]" or "Chorus x2".
import ./lyric { is_repeat_count }

// `label` is as it was typed, and `name` is what a repeat is matched by. The line may go on after
// byte `end`, as it does in "Intro: [G] [C]" and "[Intro] [G] [C]".
pub data Heading { label: Text = "", name: Text = "", end: Size = 0 }

// Only these words begin a heading, so that a lyric such as "And she said:" stays a lyric.
const section_words = "intro verse pre-chorus prechorus chorus refrain bridge solo instrumental interlude tag outro coda ending"

pub fn read_heading(line: Str) -> Heading? {
  whole = line.trim().trim_prefix("[").trim_suffix("]").replace(":", "")
  if section_name(whole) is some(name) { return Heading { label: whole, name, end: line.size } }
  (label, rest) = try cut_label(line)
  name = try section_name(label)
  if is_repeat_count(rest) { return Heading { label: "{label} {rest}", name, end: line.size } }
  Heading { label, name, end: line.size - rest.size }
}

// Cuts a line after a label that's in square brackets or ends in a colon, or both.
fn cut_label(line: Str) -> (Str, Str)? {
  if line.trim_start().strip_prefix("[") is some(opened) {
    (label, some(rest)) = opened.cut(']') else return none
    return (label.trim_suffix(":").trim(), rest.trim_prefix(":").trim_start())
  }

  (label, some(rest)) = line.cut(':') else return none
  (label.trim(), rest.trim_start())
}

fn section_name(label: Str) -> Text? {
  lower = label.lower_ascii()
  words = lower.words().list().filter(word => not is_repeat_count(word))
  kind = try words.first()
  is_plain = words.size == 1 or (words.size == 2 and words[1].parse_digits(10) is not none)
  if is_plain and section_words.words().list().has(kind) { words.join(" ") } else { none }
}

pub fn Heading.is_chorus(self) -> Bool {
  @name.starts_with("chorus") or @name.starts_with("refrain")
}

// "Chorus" can repeat "Chorus 2". Each verse has its own words, so it's only repeated by number.
pub fn Heading.can_repeat(self, earlier: Heading) -> Bool {
  @name != "verse" and (earlier.name == @name or earlier.name.starts_with("{@name} "))
}
