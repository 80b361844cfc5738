// Reads a song's text, which is ChordPro with plainer headings allowed. Any text can be read: what
// isn't understood becomes a problem to show to its writer.
import ./directive { Directive }
import ./heading { FenceKind, Heading, fenced_heading }
import ./key_and_capo { Rulings, rule_on }
import ./line_kind { LineKind, TypedLines, kind_of, lines_of }
import ./lyric { Span, read_runs }
import ./repeats { Sections, repeats_are_right }
import ./song { Line, Problem, Section, Song }

type Reader {
  typed: read TypedLines,
  rulings: Rulings,
  song: Song = Song {},
  finished: Sections = Sections(),
  section: Section = Section {},
  // The line that's being read, and the one that began the section.
  span: Span = Span { line: 0, start: 0, end: 0 },
  heading_span: Span = Span { line: 0, start: 0, end: 0 },
  // The line under the heading, not counting asides.
  line_under_heading: Size = 0,
  // A section that a directive began goes on past blank lines.
  is_fenced: Bool = false,
  // That directive's kind, if it had no label, until a heading under it gives one.
  unlabelled_kind: FenceKind? = none,
}
  claim not @section.is_repeat
  claim every section in @finished.all { are_in_place(section.lines, @typed.lines) }
  claim are_in_place(@section.lines, @typed.lines)

// Each bracket's span leads to where it was typed.
spec fn are_in_place(shown: [Line], typed: [Str]) -> Bool {
  every line in shown {
    if line is :lyric(runs, number) {
      number < typed.size
        and every run in runs { run.is_in_place(typed[number].trim_end(), number) }
    }
  }
}

// What a line of the text has to put on the sheet. Cues alone may go with a repeat.
spec fn music_on(typed: Str, number: Size) -> [Line] {
  line = typed.trim_end()
  from: Size = match kind_of(line) {
    :lyric => 0
    :heading(heading) if heading.end < line.size => heading.end
    else => return []
  }

  music_in([Line.lyric(read_runs(line, number, from: from), number)])
}

spec fn music_typed(lines: [Str], count: Size) -> [Line] {
  if count == 0 or count > lines.size { return [] }
  music_typed(lines, count - 1) + music_on(lines[count - 1], count - 1)
}

spec fn music_outside_repeats(sections: [Section]) -> [Line] {
  sections.flat_map(section => if section.is_repeat { [] } else { music_in(section.lines) })
}

spec fn music_in(lines: [Line]) -> [Line] { lines.filter(line => line.has_music()) }

spec fn Reader.music(self) -> [Line] {
  music_outside_repeats(@finished.all) + music_in(@section.lines)
}

pub fn read_song(text: Str) -> Song {
  // Outside its repeats, the sheet has each line of words or chords once, and in order.
  claim music_outside_repeats(result.sections) == music_typed(lines_of(text), lines_of(text).size)
  claim repeats_are_right(result.sections)
  claim result.has_ordered_changes()
  claim every section in result.sections { are_in_place(section.lines, lines_of(text)) }

  typed = TypedLines(text)
  var reader = Reader { rulings: rule_on(typed), typed }
  for index, line in typed.lines {
    invariant reader.typed == typed and reader.music() == music_typed(typed.lines, index)

    reader.span = Span { line: index, start: 0, end: line.size }
    reader.read_line(line.trim_end(), typed.kinds[index])
  }

  reader.end_section()
  var song = take reader.song
  song.sections = reader.finished.into_list()
  reader.rulings.settle(edit song)
  song
}

fn Reader.read_line(edit self, line: Str, kind: LineKind) {
  proved require @span.line < @typed.lines.size and line == @typed.lines[@span.line].trim_end()
  proved require kind == @typed.kinds[@span.line]
  claim @typed == old @typed
  claim @music() == old @music() + music_on(@typed.lines[old @span.line], old @span.line)

  match kind {
    :blank => @read_blank_line()
    :note => {}
    :directive(directive) => {
      if @is_under_heading() and @is_aside(@span.line) { @line_under_heading += 1 }
      @obey(directive)
      @report_chords_in(line)
    }
    :heading(heading) if heading.end < line.size => {
      @begin_section(heading)
      @read_lyric(line, heading.end)
    }
    :heading(heading) => @read_lone_heading(heading)
    :lyric => @read_lyric(line, 0)
  }
}

fn Reader.read_blank_line(edit self) {
  claim @music() == old @music()

  if @is_under_heading() and not @section.has_music() { @section.is_spaced = true }
  if not @is_fenced and not @is_waiting() { @end_section() }
}

fn Reader.is_under_heading(self) -> Bool {
  not @section.heading.label.is_empty() and @span.line == @line_under_heading
}

// A heading waits for its lines across blank ones if it has nothing to repeat, or if the section
// that it would repeat was typed in that way too.
fn Reader.is_waiting(self) -> Bool {
  if @section.has_music() { return false }
  earlier = @finished.source_for(@section.heading) else return true

  // The first of the blank lines looks ahead for them all.
  @section.is_spaced
    and @finished.all[earlier].is_spaced
    and (not @is_under_heading() or @has_music_next())
}

// The sections are just what they'd be without an aside, so rewriting is free to move one.
fn Reader.is_aside(self, number: Size) -> Bool {
  match @typed.kinds[number] {
    :directive(:song_key(_) | :capo(_)) => @rulings.why_ignored(number) is none
    :directive(:definition(_)) => true
    else => false
  }
}

// Looks past blank lines and asides.
fn Reader.has_music_next(self) -> Bool {
  for number in @span.line..@typed.kinds.size {
    if @typed.kinds[number] is :blank or @is_aside(number) { continue }
    return @typed.kinds[number] is :lyric and @typed.has_music_on(number)
  }

  false
}

fn Reader.read_lyric(edit self, line: Str, from: Size) {
  proved require @span.line < @typed.lines.size and line == @typed.lines[@span.line].trim_end()
  claim @typed == old @typed
  claim @music()
    == old @music()
      + music_in([Line.lyric(read_runs(line, old @span.line, from: from), old @span.line)])

  runs = read_runs(line, @span.line, from: from)
  for run in runs {
    if run.bracket is some(bracket) and bracket.sign is :unknown(name) {
      @report(bracket.span, "“{name}” isn't a chord name, so it won't be transposed.")
    }
  }

  if runs.any(run => run.text.has('[') or run.text.has(']')) {
    @report_line("A bracket is missing its partner.")
  }

  @section.lines.push(:lyric(runs, @span.line))
}

fn Reader.report_chords_in(edit self, directive: Str) {
  for run in read_runs(directive, @span.line) {
    if run.bracket is some(bracket) and bracket.chord() is some(chord) {
      @report(bracket.span, "“{chord.name()}” is inside braces, so it won't be transposed.")
    }
  }
}

fn Reader.obey(edit self, directive: Directive) {
  claim @music() == old @music()

  match directive {
    :title(title) => @song.title = title
    :artist(artist) => @song.artist = artist
    :song_key(_) | :capo(_) => if @rulings.why_ignored(@span.line) is some(reason) {
      @report_line(reason)
    }
    :definition(definition) => @define(definition)
    :time(time) => @song.details.push("{time} time")
    :tempo(tempo) => @song.details.push("Tempo {tempo}")
    :comment(comment) => @section.lines.push(:comment(comment, @span.line))
    :opening(kind, label) => @begin_fenced(kind, label)
    :closing => @end_section()
    :repeat_chorus(label) => {
      @begin_section(fenced_heading(:chorus, label))
      @end_section()
    }
    :unknown(name) => @report_line("“\{{name}}” isn't understood, so it's left off the sheet.")
  }
}

fn Reader.define(edit self, definition: Str) {
  // Nothing changes but the song's own shapes and its problems.
  claim identical(self, Reader {
    ..old self,
    song: Song { ..old @song, own_shapes: @song.own_shapes, problems: @song.problems },
  })

  @song.own_shapes.define(definition) catch unusable {
    @report_line("{unusable.reason} This definition is ignored.")
  }
}

// A heading of the same kind that's alone on the line above serves as the label.
fn Reader.begin_fenced(edit self, kind: FenceKind, label: Str) {
  claim @music() == old @music()

  is_under_lone_heading = @is_under_heading() and not @is_fenced and @section.lines.is_empty()
  if label.is_empty() and is_under_lone_heading and @section.heading.is_of_kind(kind) {
    above = replace(edit @section, Section {})
    @begin_section(fenced_heading(kind, above.heading.label))
    @section.heading_line = above.heading_line
  } else {
    @begin_section(fenced_heading(kind, label))
  }

  @is_fenced = true
  if label.is_empty() { @unlabelled_kind = kind }
}

// A heading that's alone just under an unlabelled directive of its own kind is its label.
fn Reader.read_lone_heading(edit self, heading: Heading) {
  claim @music() == old @music()

  if @unlabelled_kind is some(kind) and @is_under_heading() and heading.is_of_kind(kind) {
    @set_heading(fenced_heading(kind, heading.label))
    @unlabelled_kind = none
  } else {
    @begin_section(heading)
  }
}

fn Reader.begin_section(edit self, heading: Heading) {
  claim @music() == old @music()

  @end_section()
  @set_heading(heading)
}

fn Reader.set_heading(edit self, heading: Heading) {
  @section.heading = heading
  @section.heading_line = @span.line
  @heading_span = @span
  @line_under_heading = @span.line + 1
}

fn Reader.end_section(edit self) {
  claim music_outside_repeats(@finished.all) == old @music() and @section.lines.is_empty()

  if @is_fenced and not @section.has_music() and @has_music_before_closing() { @drop_heading() }
  if @finished.add(replace(edit @section, Section {})) is some(problem) {
    @report(@heading_span, problem)
  }

  @is_fenced = false
  @unlabelled_kind = none
}

// Whether the directive that began the section is closed, with words or chords on the way.
fn Reader.has_music_before_closing(self) -> Bool {
  var has_music = false
  for number in @heading_span.line + 1..@typed.kinds.size {
    match @typed.kinds[number] {
      :directive(:closing) => return has_music
      :directive(:opening(_, _)) => return false
      _ if @typed.has_music_on(number) => has_music = true
      else => {}
    }
  }

  false
}

// A directive whose words are all under later headings heads nothing, and so repeats nothing. If
// its label says more than its kind, that stays as a comment.
fn Reader.drop_heading(edit self) {
  claim @music() == old @music()

  Heading { label, loose_name, .. } = replace(edit @section.heading, Heading {})
  if label.lower_ascii() != loose_name {
    @section.lines.insert(0, :comment(label, @section.heading_line))
  }
}

fn Reader.report(edit self, span: Span, message: Str) {
  @song.problems.push(Problem { span, message })
}

fn Reader.report_line(edit self, message: Str) { @report(@span, message) }
