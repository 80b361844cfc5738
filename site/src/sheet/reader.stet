// Reads a song's text, which is ChordPro with plainer headings allowed. Any text can be read: what
// isn't understood becomes a problem to show to its writer.
import ./directive { Directive }
import ./heading { fenced_heading }
import ./key_and_capo { Rulings, rule_on }
import ./line_kind { LineKind, TypedLines, is_setting, kind_of, lines_of }
import ./lyric { Run, Span, read_runs }
import ./open_section { OpenSection, Opener }
import ./repeats { Sections, repeats_are_right }
import ./song { Line, Problem, Section, Song }

type Reader {
  typed: read TypedLines,
  rulings: Rulings,
  // It gets its sections, its keys and its capo at the end.
  song: Song = Song {},
  finished: Sections = Sections(),
  open: OpenSection = OpenSection(),
  // The line that's being read.
  span: Span = Span { line: 0, start: 0, end: 0 },
}
  claim every section in @finished.all { are_in_place(section.lines, @typed.lines) }
  claim are_in_place(@open.section.lines, @typed.lines)
  claim @rulings.account_for(@typed)
  // A line that gives the opening key or the capo has no problem, and opens no section.
  claim every problem in @song.problems { not @rulings.has_setting_on(problem.span.line) }
  claim @open.opener is not some(opener) or not @rulings.has_setting_on(opener.span.line)

// Each bracket's span leads to where it was typed.
spec fn are_in_place(shown: [Line], typed: [Str]) -> Bool {
  every line in shown {
    if line is :lyric(runs, number) {
      number < typed.size
        and every run in runs { run.is_in_place(typed[number].trim_end(), number) }
    }
  }
}

// What a line of the text has to put on the sheet. Cues alone may go with a repeat.
spec fn music_on(typed: Str, number: Size) -> [Line] {
  line = typed.trim_end()
  from: Size = match kind_of(line) {
    :lyric => 0
    :heading(heading) if heading.end < line.size => heading.end
    else => return []
  }

  music_in([Line.lyric(read_runs(line, number, from: from), number)])
}

spec fn music_typed(lines: [Str], count: Size) -> [Line] {
  if count == 0 or count > lines.size { return [] }
  music_typed(lines, count - 1) + music_on(lines[count - 1], count - 1)
}

spec fn music_outside_repeats(sections: [Section]) -> [Line] {
  sections.flat_map(section => if section.is_repeat { [] } else { music_in(section.lines) })
}

spec fn music_in(lines: [Line]) -> [Line] { lines.filter(line => line.has_music()) }

spec fn Reader.music(self) -> [Line] {
  music_outside_repeats(@finished.all) + music_in(@open.section.lines)
}

spec fn Reader.is_ignored(self, number: Size) -> Bool {
  number < @typed.kinds.size
    and is_setting(@typed.kinds[number])
    and @rulings.why_ignored(number) is not none
}

pub fn read_song(text: Str) -> Song {
  // Outside its repeats, the sheet has each line of words or chords once, and in order.
  claim music_outside_repeats(result.sections) == music_typed(lines_of(text), lines_of(text).size)
  claim repeats_are_right(result.sections)
  claim result.has_ordered_changes()
  claim every section in result.sections { are_in_place(section.lines, lines_of(text)) }

  // A key line or a capo line is obeyed, unless it's listed as a problem.
  claim every number, line in lines_of(text) {
    result.has_setting_on(number)
      == (is_setting(kind_of(line))
        and not result.has_change_on(number)
        and not result.has_problem_on(number))
  }

  typed = TypedLines(text)
  var reader = Reader { rulings: rule_on(typed), typed }
  for index, line in typed.lines {
    invariant reader.typed == typed and reader.music() == music_typed(typed.lines, index)
    invariant every number in 0..index {
      not reader.is_ignored(number) or reader.song.has_problem_on(number)
    }

    reader.span = Span { line: index, start: 0, end: line.size }
    reader.read_line(line.trim_end(), typed.kinds[index])
  }

  reader.end_section()
  var song = take reader.song
  song.sections = reader.finished.into_list()
  reader.rulings.settle(edit song)
  song
}

fn Reader.read_line(edit self, line: Str, kind: LineKind) {
  proved require @span.line < @typed.lines.size and line == @typed.lines[@span.line].trim_end()
  proved require kind == @typed.kinds[@span.line]
  claim @typed == old @typed
  claim @music() == old @music() + music_on(@typed.lines[old @span.line], old @span.line)
  claim identical(@rulings, old @rulings) and @song.problems.starts_with(old @song.problems)
  claim if old @is_ignored(@span.line) { @song.has_problem_on(old @span.line) }

  match kind {
    :blank => @read_blank_line()
    :note => {}
    :directive(_) if @rulings.has_setting_on(@span.line) => {}  // It's settled at the end.
    :directive(directive) => {
      @obey(directive)
      @song.problems.append(chords_in_braces(line, @span.line))
    }
    :heading(heading) if heading.end < line.size => {
      @begin_section(OpenSection.headed(heading, @opener_here()))
      @read_lyric(line, heading.end)
    }
    :heading(heading) => @begin_or_join(OpenSection.headed(heading, @opener_here()))
    :lyric => @read_lyric(line, 0)
  }
}

fn Reader.read_lyric(edit self, line: Str, from: Size) {
  proved require @span.line < @typed.lines.size and line == @typed.lines[@span.line].trim_end()
  proved require not @rulings.has_setting_on(@span.line)
  claim @typed == old @typed
  claim @music()
    == old @music()
      + music_in([Line.lyric(read_runs(line, old @span.line, from: from), old @span.line)])

  runs = read_runs(line, @span.line, from: from)
  @song.problems.append(unknown_names(runs))
  if runs.any(run => run.text.has('[') or run.text.has(']')) {
    @report_line("A bracket is missing its partner.")
  }

  @open.add(:lyric(runs, @span.line))
}

fn unknown_names(runs: [Run]) -> List<Problem> {
  claim every problem in result {
    any run in runs { run.bracket?.span == problem.span }
  }

  runs.filter_map(run => {
    bracket = try run.bracket
    :unknown(name) = bracket.sign else return none
    Problem {
      span: bracket.span,
      message: "“{name}” isn't a chord name, so it won't be transposed.",
    }
  })
}

fn chords_in_braces(directive: Str, line: Size) -> List<Problem> {
  claim every problem in result { problem.span.line == line }

  if not directive.has('[') { return [] }
  read_runs(directive, line).filter_map(run => Problem {
    span: try run.bracket?.span,
    message: "“{(try run.chord()).name()}” is inside braces, so it won't be transposed.",
  })
}

fn Reader.obey(edit self, directive: Directive) {
  proved require not @rulings.has_setting_on(@span.line)
  claim @song.problems.starts_with(old @song.problems)
  claim if directive is :song_key(_) | :capo(_) and old @is_ignored(@span.line) {
    @song.has_problem_on(old @span.line)
  }

  claim @music() == old @music()

  match directive {
    :title(title) => @song.title = title
    :artist(artist) => @song.artist = artist
    :song_key(_) | :capo(_) => if @rulings.why_ignored(@span.line) is some(reason) {
      @report_line(reason)
    }
    :definition(definition) => @define(definition)
    :time(time) => @song.details.push("{time} time")
    :tempo(tempo) => @song.details.push("Tempo {tempo}")
    :comment(comment) => @open.add(:comment(comment, @span.line))
    :opening(kind, label) => @begin_or_join(OpenSection.fenced(kind, label, @opener_here()))
    :closing => @end_section()
    :repeat_chorus(label) => {
      @begin_section(OpenSection.headed(fenced_heading(:chorus, label), @opener_here()))
      @end_section()
    }
    :unknown(name) => @report_line("“\{{name}}” isn't understood, so it's left off the sheet.")
  }
}

fn Reader.define(edit self, definition: Str) {
  proved require not @rulings.has_setting_on(@span.line)

  // Nothing changes but the song's own shapes and its problems.
  claim identical(self, Reader {
    ..old self,
    song: Song { ..old @song, own_shapes: @song.own_shapes, problems: @song.problems },
  })

  @song.own_shapes.define(definition) catch unusable {
    @report_line("{unusable.reason} This definition is ignored.")
  }
}

// A blank line ends a section, unless that's fenced in or is still waiting for its lines.
fn Reader.read_blank_line(edit self) {
  claim @music() == old @music()

  @open.note_blank_line(@span.line)
  if not @open.is_fenced() and not @is_waiting() { @end_section() }
}

// A heading waits for its lines across blank ones if it has nothing to repeat, or if the section
// that it would repeat was typed in that way too.
fn Reader.is_waiting(self) -> Bool {
  section = @open.section
  if section.has_music() { return false }
  earlier = @finished.source_for(section.heading) else return true

  // The first of the blank lines looks ahead for them all.
  section.is_spaced
    and @finished.all[earlier].is_spaced
    and (not @open.is_opened_just_above(@span.line) or @has_music_next())
}

// Looks past blank lines and asides.
fn Reader.has_music_next(self) -> Bool {
  for number in @span.line..@typed.kinds.size {
    if @typed.kinds[number] is :blank or @is_aside(number) { continue }
    return @typed.kinds[number] is :lyric and @typed.has_music_on(number)
  }

  false
}

// The sections are just what they'd be without an aside, so rewriting is free to move one.
fn Reader.is_aside(self, number: Size) -> Bool {
  match @typed.kinds[number] {
    :directive(:song_key(_) | :capo(_)) => @rulings.why_ignored(number) is none
    :directive(:definition(_)) => true
    else => false
  }
}

fn Reader.opener_here(self) -> Opener {
  var line_under = @span.line + 1
  while line_under < @typed.kinds.size and @is_aside(line_under) { line_under += 1 }

  Opener { span: @span, line_under }
}

fn Reader.begin_or_join(edit self, take next: OpenSection) {
  proved require next.section.lines.is_empty() and next.opener?.span == @span
  proved require not @rulings.has_setting_on(@span.line)
  claim @music() == old @music()

  if @open.joined_with(next) is some(joined) { @open = joined } else { @begin_section(next) }
}

fn Reader.begin_section(edit self, take next: OpenSection) {
  proved require next.section.lines.is_empty() and next.opener?.span == @span
  proved require not @rulings.has_setting_on(@span.line)
  claim @music() == old @music()

  @end_section()
  @open = next
}

fn Reader.end_section(edit self) {
  claim music_outside_repeats(@finished.all) == old @music() and @open.section.lines.is_empty()

  ended = replace(edit @open, OpenSection())
  span = ended.opener?.span
  if @finished.add(ended.close(@typed)) is some(message) {
    @song.problems.push(Problem {
      span: span else panic("only a heading asks for a repeat"),
      message,
    })
  }
}

fn Reader.report_line(edit self, message: Str) {
  proved require not @rulings.has_setting_on(@span.line)

  @song.problems.push(Problem { span: @span, message })
}
