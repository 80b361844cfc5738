// Decides which of a text's key lines and capo lines are obeyed, and what they mean. The reader and
// the rewriting both go by what's decided here.
import ../guitar/shape { CapoFret, describe_capo, highest_capo }
import ../music/keys { SongKey }
import ./directive { CapoLine, KeyLine, Wording }
import ./line_kind { TypedLines, is_setting }
import ./song { Change, Song }

data GivenKey { line: Size, named: SongKey, wording: Wording }
data GivenCapo { line: Size, fret: CapoFret, shape_key: SongKey? }

// Why a line isn't obeyed, in words for its writer.
data Ignored { reason: Text }

const unreadable_key = "Give the key as a name such as G, Bb or F#m."

// Each key line or capo line gives the capo, gives the opening key, is a change, or is ignored.
pub type Rulings {
  first_chord_line: Size?,
  capo: GivenCapo? = none,
  opening: GivenKey? = none,
  changes: List<Change> = [],
  // By the number of the line that's ignored.
  reasons: Map<Size, Text> = Map(),
}
  claim every j, later in @changes {
    every i in 0..j { @changes[i].line < later.line }
  }

// The opening key and the capo come from just the lines that could give them, and are neither
// changes nor ignored.
pub spec fn Rulings.account_for(self, typed: TypedLines) -> Bool {
  every number, kind in typed.kinds {
    @has_setting_on(number)
      == (is_setting(kind) and not @has_change_on(number) and @why_ignored(number) is none)
  }
}

spec fn Rulings.has_change_on(self, number: Size) -> Bool {
  @changes.any(change => change.line == number)
}

pub fn rule_on(typed: TypedLines) -> Rulings {
  claim result.account_for(typed)

  var rulings = Rulings { first_chord_line: first_chord_above_a_key(typed) }

  // The capo is first, since a key line above it may have to agree with it.
  for number, kind in typed.kinds {
    invariant rulings.opening is none and rulings.changes.is_empty()
    invariant every at, other in typed.kinds {
      if at < number and other is :directive(:capo(_)) {
        rulings.has_setting_on(at) != rulings.reasons.has(at)
      } else {
        not rulings.has_setting_on(at) and not rulings.reasons.has(at)
      }
    }

    :directive(:capo(line)) = kind else continue
    rulings.obey_capo(line, number) catch ignored { rulings.reasons[number] = ignored.reason }
  }

  for number, kind in typed.kinds {
    invariant every change in rulings.changes {
      change.line < number and typed.kinds[change.line] is :directive(:song_key(_))
    }

    invariant every at, other in typed.kinds {
      if at < number or other is :directive(:capo(_)) {
        rulings.has_setting_on(at)
          == (is_setting(other) and not rulings.has_change_on(at) and not rulings.reasons.has(at))
      } else {
        not rulings.has_setting_on(at) and not rulings.reasons.has(at)
      }
    }

    :directive(:song_key(line)) = kind else continue
    rulings.obey_key(line, number) catch ignored { rulings.reasons[number] = ignored.reason }
  }

  rulings
}

// Only a key line asks whether it's below a chord, and most songs have theirs at the top. So most
// have no lyric read twice.
fn first_chord_above_a_key(typed: TypedLines) -> Size? {
  last_key_line = try typed.kinds.find_last_where(kind => kind is :directive(:song_key(_)))
  for number in 0..last_key_line {
    if typed.has_chord_on(number) { return number }
  }

  none
}

// This is none for a key line or a capo line that's obeyed.
pub fn Rulings.why_ignored(self, number: Size) -> Text? { @reasons.get(number) }

pub fn Rulings.has_setting_on(self, number: Size) -> Bool {
  @opening?.line == number or @capo?.line == number
}

fn Rulings.fret(self) -> CapoFret { @capo?.fret else 0 }

fn Rulings.obey_capo(edit self, line: CapoLine, number: Size) {
  if @capo is not none {
    fail Ignored { reason: "The song already has a capo, so this one is ignored." }
  }

  @capo = capo_given_by(line, number)
}

fn capo_given_by(line: CapoLine, number: Size) -> GivenCapo {
  fret = line.fret else fail Ignored { reason: "Give the capo as a fret from 0 to {highest_capo}." }
  GivenCapo { line: number, fret, shape_key: line.shape_key }
}

// The song's first key line gives its opening key, even below a chord.
fn Rulings.obey_key(edit self, line: KeyLine, number: Size) {
  proved require every change in @changes { change.line < number }

  is_first = line.wording is not :key_change and @opening is none and @changes.is_empty()
  if is_first {
    @opening = opening_given_by(line, number, @capo)
  } else {
    @changes.push(change_given_by(line, number, @first_chord_line, @fret()))
  }
}

// Without braces, it has to name the key of any shapes in the capo line, or the one they sound in.
fn opening_given_by(line: KeyLine, number: Size, capo: GivenCapo?) -> GivenKey {
  named = line.named else fail Ignored { reason: unreadable_key }
  if line.wording is not :braces and capo is some(given) and given.shape_key is some(held) {
    heard = held.moved(given.fret)
    if not named.sounds_like(held) and not named.sounds_like(heard) {
      fail Ignored {
        reason: "The capo line's {held.name()} shapes sound in {heard.name()}, so this key is ignored.",
      }
    }
  }

  GivenKey { line: number, named, wording: line.wording }
}

// Any other key line is a change, if it's below a chord and any shapes in it agree with the capo.
fn change_given_by(line: KeyLine, number: Size, first_chord_line: Size?, fret: CapoFret) -> Change {
  is_below_chord = first_chord_line is some(first) and first < number
  if not is_below_chord and line.wording is :key_change {
    fail Ignored { reason: "There's no chord above this change, so it's ignored." }
  }

  if not is_below_chord {
    fail Ignored { reason: "The song already has a key, so this one is ignored." }
  }

  named = line.named else fail Ignored { reason: unreadable_key }
  held = line.shape_key
    else return Change { line: number, given_key: named, is_bare: line.wording is not :braces }
  heard = held.moved(fret)
  if not heard.sounds_like(named) {
    sounding = "{held.name()} shapes sound in {heard.name()}"
    fail Ignored {
      reason: "The text has {describe_capo(fret)}, so {sounding}. This change is ignored.",
    }
  }

  Change { line: number, given_key: held, is_bare: false }
}

// Whether this line would be obeyed, if it were the first of its kind.
pub fn would_give_capo(line: CapoLine) -> Bool {
  _ = capo_given_by(line, 0) catch _ { return false }
  true
}

// Whether this line of a song would be obeyed, if the song had a key line at its top and this capo.
pub fn would_change_key(line: KeyLine, number: Size, song: Song, fret: CapoFret) -> Bool {
  _ = change_given_by(line, number, song.first_chord_line, fret) catch _ { return false }
  true
}

// Gives a song its keys and its capo. It has to have its sections, since their chords may decide
// which key its key line names.
pub fn Rulings.settle(take self, edit song: Song) {
  claim song.sections == old song.sections and song.problems == old song.problems
  claim song.changes == old @changes
  claim every number: Size { song.has_setting_on(number) == old @has_setting_on(number) }

  song.first_chord_line = @first_chord_line
  song.key_line = @opening?.line
  song.capo_line = @capo?.line
  song.given_capo = @fret()
  song.changes = replace(edit @changes, [])
  song.given_key = @opening?.named

  // The typed chords are in the key that's in braces, or else in that of the capo line's shapes.
  if @opening?.wording is some(:braces) { return }
  if @capo?.shape_key is some(held) {
    // It's the key line that says whether the key is called F♯ or G♭.
    song.is_key_sounding = @opening?.named.sounds_like(held.moved(@fret())) else false
    if not song.is_key_sounding { song.given_key = held }
  } else if @opening is some(opening) {
    song.is_key_sounding = names_sounding_key(opening, song)
  }
}

// Some charts name the key of their shapes, and others the key that the capo raises those to. So
// the chords decide.
fn names_sounding_key(given: GivenKey, song: Song) -> Bool {
  if song.given_capo == 0 { return false }
  lowered = given.named.moved(-song.given_capo)
  chords = song.opening_chords()
  in_named = chords.count(chord => chord.fits(given.named))
  in_lowered = chords.count(chord => chord.fits(lowered))
  if in_lowered == in_named { given.wording is :key_of } else { in_lowered > in_named }
}
