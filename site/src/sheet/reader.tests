import ../guitar/shape { CapoFret }
import ../music/keys { SongKey }
import ./playing { distinct_chords, play, played_chords }

// Each section's label and words, with a star on a repeat.
fn outline(text: Str) -> List<Text> {
  read_song(text).sections.map(section => {
    lines = section.lines.map(line => match line {
      :lyric(runs, _) => runs.map(run => run.text).join("")
      :comment(comment, _) => "({comment})"
    })

    "{section.heading.label}{if section.is_repeat { "*" } else { "" }}={lines.join("/")}"
  })
}

fn problem_lines(text: Str) -> List<Int> {
  read_song(text).problems.map(problem => problem.span.line)
}

test "directives describe the song" {
  read =
    read_song("\{Title: Ode: To Joy}\n\{st:Anon}\n\{key : F#m}\n\{capo 2}\n\{time: 3/4}\n# A note")
  expect (read.title, read.artist, read.given_capo) == ("Ode: To Joy", "Anon", 2)
  expect read.written_key().name() == "F♯m" and read.details == ["3/4 time"]
  expect read.sections.is_empty() and read.problems.is_empty()
}

test "other wordings of a key or a capo stay lyrics" {
  line = each(
    "Capo",
    "Capo2",
    "Capo II",
    "Key G",
    "Key of",
    "Key of G C",
    "Key of: G",
    "Key: of G",
    "Key in G",
    "Key: H",
    "Key: G C",
    "Key change",
    "Key change:",
    "Key change A",
    "Keychange: A",
    "Key change: soon",
    "Key change: to A",
    "Key change: A,",
    "Key change: A, with H shapes",
    "Key change: A, with G shapes please",
    "Key: A, with G shapes",
  )
  expect outline(line) == ["={line}"] and problem_lines(line) == []
}

test "a capo line with an ordinal has all of its words, and no others" {
  line = "Capo " + each(
    "on 2",
    "2nd",
    "2 fret",
    "th fret",
    "-1st fret",
    "second fret",
    "on the 2nd fret",
    "2nd fret please",
  )
  expect outline(line) == ["={line}"] and problem_lines(line) == []
}

test "a capo line with shapes has all of its words, and no others" {
  line = "Capo" + each(
    " 5,",
    " 5, with shapes",
    " 5, with H shapes",
    " 5, with G",
    " 5, G shapes",
    " 5 with G shapes",
    " V, with G shapes",
    ": 5, with G shapes",
    " 5, with G shapes please",
  )
  expect outline(line) == ["={line}"] and problem_lines(line) == []
}

test "a capo line that's ignored gives no key" {
  text = each("Capo 9, with G shapes", "Capo 2\nCapo 5, with G shapes")
  expect not read_song(text).has_key() and problem_lines(text) == [text.count("\n")]
}

test "a capo on no fret of ours is a mistake, even without braces" {
  line = "Capo "
    + each("8", "-1", "2.5", "99999999999999999999", "21st fret", "99999999999999999999th fret")
  expect outline(line) == [] and problem_lines(line) == [0]
}

test "a blank line or a heading ends a section" {
  expect outline("a\n\{c: slow}\n\n\nb\n[Verse 2]\nc\nIntro: d")
    == ["=a/(slow)", "=b", "Verse 2=c", "Intro=d"]
  expect outline("And she said:\nBridge over the river") == ["=And she said:/Bridge over the river"]
}

test "a heading in square brackets may have as much on its line as one with a colon" {
  heading = each("Chorus:", "[Chorus]", " [Chorus]:", "[Chorus:]")
  text = "{heading} a: [G]b\n{heading} x2\n{heading} [x2]"
  expect outline(text) == ["Chorus=a: b", "Chorus x2*=a: b", "Chorus*=/a: b"]
  expect problem_lines(text) == []
}

test "a heading by itself repeats the latest section of that name" {
  expect outline("Chorus:\na\n\nchorus\n\nb") == ["Chorus=a", "chorus*=a", "=b"]
  expect outline("Chorus 1:\na\nChorus 2:\nb\nChorus: x2\nChorus 1")
    == ["Chorus 1=a", "Chorus 2=b", "Chorus x2*=b", "Chorus 1*=a"]
  expect outline("\{soc}\na\n\nb\n\{eoc}\nc\n\{chorus}\nd")
    == ["Chorus=a/b", "=c", "Chorus*=a/b", "=d"]
}

test "a repeat takes the section with exactly its name, though another is later" {
  expect outline("Chorus:\n[C]one\n\nChorus 2:\n[G]two\n\nChorus:\n\nchorus 2 x2")
    == ["Chorus=one", "Chorus 2=two", "Chorus*=one", "chorus 2 x2*=two"]
}

test "a section in braces is repeated by its label, or else as the latest chorus" {
  (repeat, shown) = each(
    (`{chorus: Chorus 1}`, "Chorus 1*=one"),
    ("Chorus 1:", "Chorus 1*=one"),
    (`{chorus}`, "Chorus*=two"),
    ("Chorus:", "Chorus*=two"),
    (`{chorus: Last time}`, "Last time*=two"),
  )

  text = "\{soc: Chorus 1}\n[C]one\n\{eoc}\n\{soc: Chorus 2}\n[G]two\n\{eoc}\n{repeat}"
  expect outline(text) == ["Chorus 1=one", "Chorus 2=two", shown] and problem_lines(text) == []
}

test "a directive with no label, or just a count, is named for its kind" {
  (first, repeat) =
    (each("Chorus:", `{soc}`, `{soc: x2}`, `{soc: Chorus:}`), each(`{chorus}`, `{chorus: x2}`))
  expect outline("{first}\na\n\{soc: Last time}\nb\n{repeat}")[2].ends_with("*=a")
}

test "a verse with no number is a new one, unless a repeat asks for it by name" {
  expect outline("Verse:\na\n\nVerse:") == ["Verse=a", "Verse="]
  expect outline("Verse:\na\nChorus:\nb\n\{chorus: Verse}") == ["Verse=a", "Chorus=b", "Verse*=a"]
}

test "a comment or a cue goes with its own repeat, and no other" {
  expect outline("Chorus:\na\nChorus:\n\{c: softly}\nChorus: [x2]\nChorus:")
    == ["Chorus=a", "Chorus*=(softly)/a", "Chorus*=/a", "Chorus*=a"]
}

test "a song that changes key is named for the one that it starts in" {
  text = "\{key: G}\n[G]a\n\{key: A}\n[A]a"
  expect read_song(text).written_key().name() == "G" and problem_lines(text) == []
}

// The key that each chord is typed in.
fn typed_keys(text: Str) -> Text {
  played_chords(play(read_song(text))).map(chord => chord.passage.written.name()).join(" ")
}

test "a change gives the key of the chords below it, until the next" {
  line = each(
    "Key change: Bbm",
    " KEY \u{a0}CHANGE :B♭ minor ",
    "Key change: Bbm,\tWith Bb minor SHAPES",
    "Key: Bbm",
    "Key of Bb minor",
    `{key: Bbm}`,
  )

  text = "\{key: G}\n[G]a\n{line}\n[C]b\n[C]c\nKey change: D\n[C]d"
  expect typed_keys(text) == "G B♭m B♭m D" and problem_lines(text) == []
  expect outline(text) == ["=a/b/c/d"]
}

test "a key line is only a change below both a chord and a key line or change that was obeyed" {
  (text, keys, problems): (Str, Str, List<Int>) = each(
    ("\{key: G}\n\{key: A}\n[G]a", "G", [1]),
    ("\{key: G}\nla [x2]\n\{key: A}\n[G]a", "G", [2]),
    ("[G]a\n\{key: C}\n[C]b", "C C", []),
    ("[G]a\n\{key: C}\n[C]b\n\{key: D}\n[D]c", "C C D", []),
    ("[G]a\nKey change: A\n[A]b\n\{key: C}\n[C]c", "G A C", []),
    ("Key change: A\n[G]a\n\{key: C}\n[C]b", "C C", [0]),
    ("\{key: H}\n[G]a\n\{key: C}\n[C]b", "C C", [0]),
    ("\{key: G}\n[G]a\n\{key: H}\n[C]b", "G G", [2]),
  )

  expect typed_keys(text) == keys and problem_lines(text) == problems
}

test "a bare change names the sounding key just if the song's key line does" {
  (top, change, keys) = each(
    ("Key: A\nCapo 2", "Key change: B", "G A"),
    ("Key: A\nCapo 2", "Key of B", "G A"),
    ("Key: A\nCapo 2", `{key: B}`, "G B"),
    ("Key: A\nCapo 2, with G shapes", "Key change: B", "G A"),
    ("Key: G\nCapo 2", "Key change: B", "G B"),
    ("Key: G\nCapo 2", "Key change: B, with A shapes", "G A"),
    ("Key: A\nCapo 2", "Key change: B, with A shapes", "G A"),
    ("Capo 2, with G shapes", "Key change: B", "G B"),
  )

  expect typed_keys("{top}\n[G]a [C]b\n{change}\n[E]c") == "G {keys}"
}

test "a change's shapes have to agree with the capo, wherever that's given" {
  text = "\{key: G}\n[G]a\nKey change: Gb, with E shapes\n[E]b"
  expect typed_keys("{text}\nCapo 2") == "G E" and problem_lines("{text}\nCapo 2") == []
  wrong = each(text, "{text}\nCapo 3\n", text.replace("Gb", "Gbm") + "\nCapo 2")
  expect typed_keys(wrong) == "G G" and problem_lines(wrong) == [2]
}

test "only the chords above the first change decide the opening key" {
  later = "Key change: D\n" + "[D] [A] [Bm] ".repeat(5)
  expect read_song("[G]a [C]b\n{later}").written_key().name() == "G"

  // F only fits C, and D only fits G. A repeat counts if its heading is above the change.
  top = "Key: C\nCapo 5\n[F]\nChorus: [D]"
  expect not read_song("{top}\n{later}\nChorus:").is_key_sounding
  expect read_song("{top}\nChorus:\nKey change: D").is_key_sounding
}

test "a song whose capo moves has the one that it starts with" {
  text = "Capo 2\n[G]a\n\nCapo 4\n[G]a"
  expect read_song(text).given_capo == 2 and problem_lines(text) == [3]
}

type Setting = song_key(SongKey) | capo(CapoFret) | bad_key | bad_capo

fn Setting.text(self, has_braces: Bool) -> Text {
  bare = match self {
    :song_key(named) => "Key: {named.name()}"
    :capo(fret) => "Capo: {fret}"
    :bad_capo => "Capo: 9"
    :bad_key => return `{key: G mixolydian}`
  }

  if has_braces { "\{{bare}}" } else { bare }
}

test "the first key and capo that can be read are obeyed, and each other is a problem" (
  typed: List<(Setting, Bool)>,
) {
  text = typed.map(((setting, has_braces)) => setting.text(has_braces)).join("\n")
  var first_key: SongKey? = none, first_capo: CapoFret? = none, ignored = List<Int>()
  for number, (setting, _) in typed {
    match setting {
      :song_key(named) if first_key is none => first_key = named
      :capo(fret) if first_capo is none => first_capo = fret
      else => ignored.push(number)
    }
  }

  read = read_song(text)
  expect (read.given_key, read.given_capo) == (first_key, first_capo else 0)
  expect problem_lines(text) == ignored
}

test "a blank line may follow a new heading" {
  expect outline("[Verse]\n\na\n\n[Verse]\n\nb") == ["Verse=a", "Verse=b"]
}

test "a spaced heading is still a repeat unless words or chords come next" {
  first = "Chorus:\n\na\n\n"
  expect outline("{first}Chorus:\n\n\n[G]") == ["Chorus=a", "Chorus="]
  expect outline("{first}Chorus:\n\nVerse: b") == ["Chorus=a", "Chorus*=a", "Verse=b"]
  expect outline("{first}Chorus:\n\n\{c: slow}\nb") == ["Chorus=a", "Chorus*=a", "=(slow)/b"]
  expect outline("{first}Chorus:\n\{c: slow}\n\nb") == ["Chorus=a", "Chorus*=(slow)/a", "=b"]
  expect outline("{first}Chorus:\n\n[x2]\nb") == ["Chorus=a", "Chorus*=a", "=/b"]
  expect outline("{first}\{chorus}\n\nb") == ["Chorus=a", "Chorus*=a", "=b"]
}

test "the blank line that ends a one-line section isn't one under its heading" {
  expect outline("Chorus: a\n\nChorus:\n\nb") == ["Chorus=a", "Chorus*=a", "=b"]
}

test "a heading labels no directive that's labelled, of another kind or further down" {
  above = each(
    "Chorus:\n\{soc: Chorus}",
    "Chorus:\n\n\{soc}",
    "Chorus: [x2]\n\{soc}",
    "Chorus:\n\{sob}",
    "Pre-chorus:\n\{soc}",
    "\{soc}\n\{soc}",
    "\{chorus}\n\{soc}",
    "Chorus:\n\{chorus}",
  )

  sections = read_song("Chorus: a\nPre-chorus: b\n{above}").sections
  expect sections.size == 4 and sections[2].is_repeat
}

test "a heading under a directive only labels it if it's alone, of its kind and just below" {
  (opening, sections) = each(
    ("\{soc}\nRefrain:", "Refrain=b/c"),
    ("\{soc}\nCapo 2\n\{define: C2}\n[Chorus 2] x2", "Chorus 2 x2=b/c"),
    ("Chorus 1:\n\{soc}\nChorus 2:", "Chorus 2=b/c"),
    ("\{soc}\nChorus 2: [G]", "Chorus 2=/b, =c"),
    ("\{soc}\n\nChorus 2:", "Chorus 2=b, =c"),
    ("\{soc}\nVerse 2:", "Verse 2=b, =c"),
    ("\{soc}\n\{c: slow}\nChorus 2:", "=(slow), Chorus 2=b, =c"),
    ("\{soc: Last time}\nChorus 2:", "=(Last time), Chorus 2=b, =c"),
    ("\{soc}\nChorus 2:\nChorus 3:", "=(Chorus 2), Chorus 3=b, =c"),
  )

  expect outline("Chorus: a\n\n{opening}\nb\n\nc\n\{eoc}")[1..].join(", ") == sections
}

test "a directive that isn't closed, or has no words until it is, is still a repeat" {
  (rest, sections) = each(
    ("\{eoc}\nb", "Chorus*=a, =b"),
    ("Chorus:\n\{eoc}\nb", "Chorus*=a, =b"),
    ("Verse 1: b", "Chorus*=a, Verse 1=b"),
    ("Verse 1: b\n\{sob}\nc\n\{eob}", "Chorus*=a, Verse 1=b, Bridge=c"),
    ("Tag: [x2]\n\{eoc}", "Chorus*=a, Tag="),
  )

  expect outline("Chorus: a\n\{soc}\n{rest}")[1..].join(", ") == sections
}

test "a non-breaking space hides neither a blank line nor a heading" {
  expect outline("Chorus:\na\n\u{a0}\nb\n\u{a0}\nChorus:") == ["Chorus=a", "=b", "Chorus*=a"]
  expect outline("Chorus:\na\nVerse\u{a0}2:\nb\n\{chorus}\u{a0}")
    == ["Chorus=a", "Verse 2=b", "Chorus*=a"]
}

test "each mistake is reported on its own line" {
  expect problem_lines("\{key: H}\n\{capo: 12}\n\{colour}\n\{chorus}\n[G]ok\n[Gx]a\n[G b")
    == [0, 1, 2, 3, 5, 6]
}

test "a chord in braces is listed as one that won't be transposed" {
  line = each(`{c: Intro [G] [C]}`, `{c: soft} [G]la [C]la {c: loud}`)
  expect problem_lines("[G]a\n{line}") == [1, 1]
}

test "wherever a chord is typed, but for a note, it's either transposed or listed as a problem" {
  name = each(
    "title",
    "artist",
    "st",
    "key",
    "capo",
    "time",
    "tempo",
    "c",
    "soc",
    "sob",
    "eoc",
    "chorus",
    "x",
  )
  (before, after) = each(("\{", "}"), (" \{ ", " } "), ("\{", ""), ("", ""))
  line = "{before}{name}: é [F#m]{after}"
  read = read_song("Chorus:\na\n\n{line}\nb")
  start = line.cut('[').0.size
  spans = read.brackets().map(bracket => bracket.span) + read.problems.map(problem => problem.span)
  expect spans.count(span => span == Span { line: 3, start, end: start + 5 }) == 1
}

test "a repeated chorus adds no brackets and no chords" {
  read = read_song("Chorus:\n[F]a [Bb]b [A#]c [F/A]d [x2]\n\nChorus:")
  expect read.brackets().size == 5
  expect distinct_chords(play(read)).map(chord => chord.typed.name()) == ["F", "B♭", "F/A"]
}

test "a small text can't make an enormous sheet" {
  read = read_song("Chorus:\n" + "[G]la la\n".repeat(300) + "Chorus:\n".repeat(300) + "Tag: end")

  // The chorus is 2,700 bytes, so its 38th repeat is the one that passes 100,000.
  expect read.sections.sum(section => section.lines.size) == 39 * 300 + 1
  expect read.problems.size == 300 - 38
}

test "whatever is repeated, a sheet is at most 100 KB longer than twice its text" {
  chorus =
    each("la\n".repeat(300), "la ".repeat(300), "[G]".repeat(300), "la\n\{c: {"o".repeat(900)}}")
  text = "Chorus:\n{chorus}\n" + each("Chorus:\n", "\{chorus}\n", "[Chorus] x2\n\n").repeat(500)
  shown = read_song(text).sections.flat_map(section => section.lines).sum(line => match line {
    :lyric(runs, _) => runs.sum(run => (run.bracket?.sign.name().size else 0) + run.text.size)
    :comment(comment, _) => comment.size
  })

  expect shown <= 2 * text.size + 100_000
}

test "two names for one chord count as one" {
  read = read_song("[Am] [Amin] [A-] [A] [Dsus] [Dsus4] [Dsus2] [E7#9] [E7b9] [(E7#9)]")
  expect distinct_chords(play(read)).map(chord => chord.typed.name())
    == ["Am", "A", "Dsus", "Dsus2", "E7♯9", "E7♭9"]
}

test "any text can be read" (text: Text, before: Bool) {
  _ = read_song(if before { "\{{text}}\nChorus:{text}\n[{text}]" } else { text }).written_key()
}

type Family = chorus | bridge | verse

// A name that has no family is only a heading in braces.
table Name | label: Str | in_capitals: Str | family: Family? {
  chorus   | "Chorus"   | "CHORUS"         | :chorus
  chorus_1 | "Chorus 1" | "CHORUS  1"      | :chorus
  chorus_2 | "Chorus 2" | "CHORUS 2"       | :chorus
  bridge   | "Bridge"   | "BRIDGE"         | :bridge
  verse_1  | "Verse 1"  | "VERSE 1"        | :verse
  last     | "Último"   | "úLTIMO"         | none
}

table Count | text: Str {
  once      | ""
  twice     | " x2"
  thrice    | " (3X)"
}

type Form = colon | square | bare | braces(Family)
data Part { name: Name, form: Form, is_in_capitals: Bool, count: Count, is_repeat: Bool }

fn Part.fence(self) -> Family? {
  if @form is :braces(family) { return family }
  if @name.family is none { Family.chorus } else { none }
}

fn Part.text(self, words: Str) -> Text {
  label = (if @is_in_capitals { @name.in_capitals } else { @name.label }) + @count.text
  body = if @is_repeat { "" } else { "{words}\n" }
  match @fence() {
    some(:chorus) if @is_repeat => "\{chorus: {label}}\n"
    some(family) => "\{start_of_{family.name}: {label}}\n{body}\{end_of_{family.name}}\n"
    none if @form is :colon => "{label}:\n{body}"
    none if @form is :square => "[{label}]\n{body}"
    none => "{label}\n{body}"
  }
}

// Which of the earlier parts a repeat should show.
fn Part.source(self, earlier: [Part]) -> Size? {
  if earlier.find_last_where(part => not part.is_repeat and part.name == @name) is some(index) {
    return index
  }

  // Failing that, any of its family will do, unless it's a verse or a heading with a number.
  family = try if @name is :chorus | :bridge and @fence() is none { @name.family } else { @fence() }
  if family is :verse { return none }
  earlier.find_last_where(
    part => not part.is_repeat
      and if part.fence() is some(fence) { fence == family } else { part.name.family == family }
  )
}

test "every repeat shows the section that it names, however the two were typed" (
  parts: List<Part>,
) {
  var text = "", expected = List<Text>()
  for index, part in parts {
    text.add(part.text("words {index}") + "\n")
    source: Size? = if part.is_repeat { part.source(parts[..index]) } else { index }
    expected.push(source.map(at => "words {at}") else "")
  }

  expect outline(text).map(section => "{section.cut('=').1 else ""}") == expected
  expect problem_lines(text).size == expected.count(words => words.is_empty())
}

table Title | label: Str | family: Family {
  chorus_1  | "Chorus 1" | :chorus
  chorus_2  | "Chorus 2" | :chorus
  refrain   | "Refrain"  | :chorus
  bridge    | "Bridge"   | :bridge
  verse_1   | "Verse 1"  | :verse
}

type Opening = heading | directive | heading_above_directive | heading_under_directive
type Blanks = Int where 0 <= it <= 2

// The blank lines come between its opening and its words.
data Stanza { title: Title, opening: Opening, is_short: Bool, blanks: Blanks, has_words: Bool }

fn Stanza.text(self, words: Str) -> Text {
  (label, family) = (@title.label, @title.family.name)
  start = if @is_short { "so{family[..1]}" } else { "start_of_{family}" }
  body = "\n".repeat(@blanks) + if @has_words { "{words}\n" } else { "" }
  match @opening {
    :heading => if @is_short { "{label}:\n{body}" } else { "[{label}]\n{body}" }
    :directive => "\{{start}: {label}}\n{body}\{end_of_{family}}\n"
    :heading_above_directive => "{label}:\n\{{start}}\n{body}\{end_of_{family}}\n"
    :heading_under_directive => "\{{start}}\n{label}:\n{body}\{end_of_{family}}\n"
  }
}

// A lone heading just above an unlabelled directive is a label, which the one under it replaces.
fn Stanza.is_upper_label_of(self, next: Stanza) -> Bool {
  (@opening, @blanks, @has_words) == (Opening.heading, 0, false)
    and next.opening is :heading_under_directive
    and next.title.family == @title.family
}

// Which of the earlier sections a stanza would repeat.
fn Stanza.source(self, typed_out: [(Stanza, Text)]) -> (Stanza, Text)? {
  if typed_out.last_where(((earlier, _)) => earlier.title == @title) is some(found) { return found }
  if @opening is :heading or @title.family is :verse { return none }

  // A directive makes do with the latest of its kind, which a refrain only is in braces.
  typed_out.last_where(
    ((earlier, _)) => earlier.title.family == @title.family
      and (earlier.title is not :refrain or earlier.opening is not :heading)
  )
}

test "however a chart is spaced and labelled, its sheet has just the repeats that it asks for" (
  stanzas: List<Stanza>,
) {
  var text = "", expected = List<Text>(), typed_out = List<(Stanza, Text)>()
  for index, stanza in stanzas {
    (label, words) = (stanza.title.label, "words {index}")
    text.add(stanza.text(words))
    if stanzas.get(index + 1) is some(next) and stanza.is_upper_label_of(next) { continue }
    source = stanza.source(typed_out)
    is_cut_off = stanza.opening is :heading and stanza.blanks > 0 and source?.0.blanks == 0
    if stanza.has_words and not is_cut_off {
      expected.push("{label}={words}")
      typed_out.push((stanza, words))
    } else {
      expected.push(if source is some((_, repeated)) { "{label}*={repeated}" } else { "{label}=" })
      if stanza.has_words { expected.push("={words}") }
    }
  }

  expect outline(text) == expected
  expect problem_lines(text).size == expected.count(section => section.ends_with("="))
}

// What may stand between an opening directive and its words.
table Filler | text: Str {
  blank      | ""
  comment    | "\{c: softly}"
  cue        | "[x2]"
  note       | "# Later"
  definition | "\{define: G 320033}"
  chorus     | "Chorus:"
  chorus_2   | "[Chorus 2]"
  bridge     | "Bridge x2"
  verse_1    | "Verse 1:"
  repeat     | "\{chorus}"
}

test "whatever its headings, a section with words repeats nothing at its opening directive" (
  family: Family,
  has_label: Bool,
  fillers: List<Filler>,
  words_heading: Title?,
) {
  label = match family {
    :chorus => "Chorus 1"
    :bridge => "Bridge 1"
    :verse => "Verse 1"
  }

  top = "Chorus 1: a\nBridge 1: b\nVerse 1: c\nChorus 2: d\n"
  opening = "\{start_of_{family.name}{if has_label { ": {label}" } else { "" }}}\n"
  words = words_heading.map(title => "{title.label}: words") else "words"
  inside = fillers.map(filler => "{filler.text}\n").join("") + words
  text = "{top}{opening}{inside}\n\{end_of_{family.name}}"
  song = read_song(text)
  expect song.sections.all(section => not section.is_repeat or section.heading_line > 4)
  expect not song.has_problem_on(4)

  // Nothing that was typed is lost on the way.
  shown = outline(text)[4..].join("\n")
  expect shown.count("words") == 1 and (shown.contains(label) or not has_label)
  expect shown.count("softly") == fillers.count(filler => filler is :comment)
}

test "changes may come between any two lines, and the sections stay as they were" (
  stanzas: List<Stanza>,
  places: List<(u8, Bool)>,
) {
  var text = "\{key: G}\n[G]la\n"
  for index, stanza in stanzas { text.add(stanza.text("words {index}")) }

  var lines = lines_of(text)
  for (place, has_braces) in places {
    lines.insert(
      2 + Int(place) % (lines.size - 1),
      if has_braces { `{key: A}` } else { "Key change: B" },
    )
  }

  changed = lines.join("\n")
  expect outline(changed) == outline(text) and read_song(changed).changes.size == places.size
  expect problem_lines(changed).size == problem_lines(text).size
}

test "a change doesn't part a heading from what's under it" {
  (first, change) = ("Chorus:\n\n[G]a\n\n", each("Key change: A", "Key change: B\n\{key: A}"))
  second = each(
    "Chorus:\n{change}\n\n[A]b",
    "Chorus:\n\n{change}\n[A]b",
    "Chorus:\n{change}\n\{soc}\n[A]b",
  )
  expect outline(first + second) == ["Chorus=a", "Chorus=b"] and typed_keys(first + second) == "G A"
}

test "a key or capo line only parts a heading from what's under it if it's ignored" {
  (lines, is_obeyed) = each(
    ("Capo 2", true),
    (`{key: G}`, true),
    ("Key of A\nCapo 2, with G shapes\nKey: C", true),
    ("Capo 9", false),
    ("Capo 2\nCapo 3", false),
    (`{key: H}`, false),
    ("Key of D\nCapo 2, with G shapes", false),
  )

  under = each("{lines}\n", "\n{lines}", "{lines}\n\{soc}")
  sections = outline("Chorus:\n\n[G]a\n\nChorus:\n{under}\n[C]b")
  expect sections[1] == if is_obeyed { "Chorus=b" } else { "Chorus*=a" }
}

test "a definition is only a problem if it can't be used, and then says why" {
  read =
    read_song("\{define: G 32003}\n\{DEFINE G\u{a0}\t320033}\n\{define: Gmaj 355433}\n\{define}")
  expect read.problems.map(problem => problem.span.line) == [0, 2, 3] and not read.has_key()
  expect read.problems[1].message
    == "The song already has a fingering for Gmaj. This definition is ignored."
}
