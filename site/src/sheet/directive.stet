// Reads a line that tells the sheet something, such as "{title: Grace}" or "Capo 2". This only says
// what the line asks for, and not whether the song obeys it.
import ../guitar/shape { CapoFret }
import ../music/keys { SongKey }
import ./heading { FenceKind }

pub type Directive =
  | title(Text)
  | artist(Text)
  | time(Text)
  | tempo(Text)
  | comment(Text)
  | definition(Text)
  | song_key(KeyLine)
  | capo(CapoLine)
  | opening(kind: FenceKind, label: Text)
  | closing
  | repeat_chorus(label: Text)
  | unknown(name: Text)

// These are typed as "{key: G}", "Key: G", "Key of G" and "Key change: G".
pub type Wording = braces | key_colon | key_of | key_change

// `named` is none if the key can't be read. Only a line such as "Key change: B, with A shapes" has
// a shape key.
pub data KeyLine { named: SongKey?, wording: Wording, shape_key: SongKey? = none }

// `fret` is none unless it's one of ours. Only a line such as "Capo 5, with G shapes" has a shape
// key.
pub data CapoLine { fret: CapoFret?, shape_key: SongKey? = none }

// Pasted songs often have non-breaking spaces.
pub fn read_directive(typed: Str) -> Directive? {
  line = typed.replace("\u{a0}", " ").replace("\t", " ")
  inside = line.trim().strip_prefix("\{")?.strip_suffix("}") else return read_bare_directive(line)
  (name, value) = inside.trim().cut_in(ascii_set(": "))
  directive_named(name.lower_ascii(), (value else "").trim().trim_prefix(":").trim())
}

fn directive_named(name: Str, value: Str) -> Directive {
  match name {
    "title" | "t" => :title(value)
    "artist" | "subtitle" | "st" => :artist(value)
    "time" => :time(value)
    "tempo" => :tempo(value)
    "comment" | "c" => :comment(value)
    "define" => :definition(value)
    "key" => :song_key(KeyLine { named: SongKey.parse(value), wording: :braces })
    "capo" => :capo(CapoLine { fret: read_fret(value) })
    "start_of_chorus" | "soc" => :opening(:chorus, value)
    "start_of_verse" | "sov" => :opening(:verse, value)
    "start_of_bridge" | "sob" => :opening(:bridge, value)
    "end_of_chorus" | "eoc" | "end_of_verse" | "eov" | "end_of_bridge" | "eob" => :closing
    "chorus" => :repeat_chorus(value)
    else => :unknown(name)
  }
}

// Pasted songs give their key and capo without braces. It's the value that tells such a line from a
// lyric like "Key: to my heart".
fn read_bare_directive(line: Str) -> Directive? {
  has_colon = line.has(':')
  (word, some(rest)) = line.trim().cut(if has_colon { ':' } else { ' ' }) else return none
  (name, value) = (word.trim().lower_ascii(), rest.trim())
  match name {
    "capo" if not has_colon and value.has(',') => capo_with_shapes(value)
    "capo" => :capo(CapoLine { fret: read_fret(try fret_number(value)) })
    "key" if has_colon => key_directive(value, :key_colon)
    "key" if value.lower_ascii().starts_with("of ") => key_directive(value[3..], :key_of)
    _ if name.starts_with("key ") and name[4..].trim() == "change" => change_directive(value)
    else => none
  }
}

fn key_directive(value: Str, wording: Wording) -> Directive? {
  :song_key(KeyLine { named: try SongKey.parse(value), wording })
}

// Reads the "B" or the "B major, with A shapes" of a change.
fn change_directive(text: Str) -> Directive? {
  (value, rest) = text.cut(',')
  named = try SongKey.parse(value)
  shape_key: SongKey? = if rest is some(words) { try read_shape_key(words) } else { none }
  :song_key(KeyLine { named, wording: :key_change, shape_key })
}

// Reads the "5, with G shapes" of a capo line.
fn capo_with_shapes(text: Str) -> Directive? {
  (number, some(rest)) = text.cut(',') else return none
  if number.to_float() is none { return none }
  :capo(CapoLine { fret: read_fret(number), shape_key: try read_shape_key(rest) })
}

// Reads "with G shapes".
fn read_shape_key(text: Str) -> SongKey? {
  (first, some(others)) = text.trim().cut(' ') else return none
  (name, some(last)) = others.cut_last(' ') else return none
  is_worded = first.equals_no_case_ascii("with") and last.equals_no_case_ascii("shapes")
  if is_worded { SongKey.parse(name) } else { none }
}

// The "2" of "2", "2nd fret" or "on 2nd fret". It needn't be a fret of ours.
fn fret_number(text: Str) -> Text? {
  if text.to_float() is not none { return text }
  lower = text.lower_ascii()
  [ordinal, "fret"] = lower.trim_prefix("on ").words().list() else return none
  ending = try ["st", "nd", "rd", "th"].first_where(ending => ordinal.ends_with(ending))
  digits = ordinal.trim_suffix(ending)
  if digits.is_empty() or not digits.bytes.all(byte => byte.is_digit()) { return none }
  digits
}

fn read_fret(number: Str) -> CapoFret? { CapoFret.of(try number.to_int()) }
