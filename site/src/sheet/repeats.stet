// A song's finished sections. A heading with nothing under it repeats an earlier one.
import ./heading { Heading }
import ./song { Section }

// A sheet could otherwise grow with the square of its text, until the page couldn't open.
const most_repeated_bytes = 100_000

pub type Sections { pub readonly all: List<Section> = [], repeated_bytes: Int = 0 }
  claim @repeated_bytes == bytes_repeated_in(@all)
  claim repeats_are_right(@all)

pub spec fn repeats_are_right(sections: [Section]) -> Bool {
  every at, section in sections { is_right_after(section, sections[..at]) }
}

// A repeat ends with all the lines of an earlier section, after any comments and cues of its own.
// And a heading is never left empty if there's one with its name to repeat, and room to repeat it.
spec fn is_right_after(section: Section, earlier: [Section]) -> Bool {
  heading = section.heading
  if section.is_repeat {
    return any taken, source in earlier {
      has_lines_of(section, source) and is_right_choice(taken, earlier, heading)
    }
  }

  section.has_music()
    or heading.label.is_empty()
    or is_right_choice(none, earlier, heading)
    or bytes_repeated_in(earlier) > 100_000
}

spec fn bytes_repeated_in(sections: [Section]) -> Int {
  sections.sum(section => if section.is_repeat { section.byte_count() } else { 0 })
}

spec fn has_lines_of(repeat: Section, source: Section) -> Bool {
  own = repeat.lines.size - source.lines.size
  source.has_music()
    and not source.is_repeat
    and own >= 0
    and repeat.lines[own..] == source.lines
    and every at in 0..own { not repeat.lines[at].has_music() }
}

// A section that's typed out under just this name.
spec fn is_namesake(section: Section, heading: Heading) -> Bool {
  section.has_music() and not section.is_repeat and section.heading.name == heading.name
}

// A repeat never takes another section when an earlier one has exactly its name, and of several it
// takes the latest. "Verse" alone begins a new verse.
spec fn is_right_choice(choice: Int?, earlier: [Section], heading: Heading) -> Bool {
  every i, section in earlier {
    if is_namesake(section, heading) and not heading.is_new_verse() {
      choice is some(taken) and i <= taken < earlier.size and is_namesake(earlier[taken], heading)
    }
  }
}

pub fn Sections.new() -> Sections { Sections {} }

// Adds a section as it was typed. Returns a problem if it asks for a repeat that it can't have.
pub fn Sections.add(edit self, take section: Section) -> Text? {
  proved require not section.is_repeat

  has_heading = not section.heading.label.is_empty()
  if has_heading and not section.has_music() { return @add_repeat(section) }
  if not section.lines.is_empty() { @all.push(section) }
  none
}

// A heading is on the sheet even if it repeats nothing.
fn Sections.add_repeat(edit self, take section: Section) -> Text? {
  proved require not section.is_repeat and not section.has_music()

  label = copy section.heading.label
  source = @source_for(section.heading) else {
    @all.push(section)
    return "“{label}” has no lines, and there's no earlier one to repeat."
  }

  if @repeated_bytes > most_repeated_bytes {
    @all.push(section)
    return "“{label}” isn't written out, since the sheet is too long."
  }

  section.lines.extend(@all[source].lines)
  section.is_repeat = true
  @repeated_bytes += section.byte_count()
  @all.push(section)
  none
}

// The section that this heading would repeat.
pub fn Sections.source_for(self, heading: Heading) -> Size? {
  claim is_right_choice(result, @all, heading)
  claim if result is some(taken) { taken < @all.size and @all[taken].can_be_repeated() }

  if heading.is_new_verse() { return none }
  exact = @all.find_last_where(
    earlier => earlier.heading.name == heading.name and earlier.can_be_repeated()
  )

  if exact is not none { return exact }
  @all.find_last_where(
    earlier => heading.can_fall_back_on(earlier.heading) and earlier.can_be_repeated()
  )
}

pub fn Sections.into_list(take self) -> List<Section> { take @all }
