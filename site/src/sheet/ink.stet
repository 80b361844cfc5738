// What has to survive when chords are put in brackets, and the lemmas which show that it does.

// A text's ink is all but its spaces and square brackets. A non-breaking space is 0xc2 0xa0.
pub spec fn ink_of(text: [u8]) -> [u8] { text.filter(is_ink) }

spec fn is_ink(byte: u8) -> Bool {
  byte is not (' ' | '\t' | '\n' | '\r' | 0x0c | 0xc2 | 0xa0 | '[' | ']')
}

// `whole` has all of `chords` and all of `words`, each in its own order, and nothing else.
pub spec fn is_woven(whole: [u8], chords: [u8], words: [u8]) -> Bool {
  claim if result and words.is_empty() { whole == chords }

  last = whole.last() else return chords.is_empty() and words.is_empty()
  rest = whole[..whole.size - 1]
  (chords.last() == last and is_woven(rest, chords[..chords.size - 1], words))
    or (words.last() == last and is_woven(rest, chords, words[..words.size - 1]))
}

pub proof fn weaves_alone(text: [u8]) {
  claim is_woven(text, text, []) and is_woven(text, [], text)

  if text.size > 0 { weaves_alone(text[..text.size - 1]) }
}

pub proof fn weaves_join(
  whole: [u8],
  chords: [u8],
  words: [u8],
  more: [u8],
  more_chords: [u8],
  more_words: [u8],
) {
  require is_woven(whole, chords, words) and is_woven(more, more_chords, more_words)
  claim is_woven(whole + more, chords + more_chords, words + more_words)

  last = more.last() else return
  rest = more[..more.size - 1]
  if more_chords.last() == last
      and is_woven(rest, more_chords[..more_chords.size - 1], more_words) {
    weaves_join(whole, chords, words, rest, more_chords[..more_chords.size - 1], more_words)
  } else {
    weaves_join(whole, chords, words, rest, more_chords, more_words[..more_words.size - 1])
  }
}

pub proof fn weaves_on(whole: [u8], chords: [u8], words: [u8], chord: [u8], word: [u8]) {
  require is_woven(whole, chords, words)
  claim is_woven(whole + word + chord, chords + chord, words + word)

  // The word is woven on first, and then the chord.
  weaves_alone(word)
  weaves_alone(chord)
  weaves_join(whole, chords, words, word, [], word)
  weaves_join(whole + word, chords, words + word, chord, chord, [])
}

pub proof fn survives_joining(parts: [[u8]], space: u8) {
  require not is_ink(space)
  claim ink_of(parts.join([space])) == parts.flat_map(ink_of)

  if parts.size > 0 { survives_joining(parts[..parts.size - 1], space) }
}

pub proof fn survives_splitting(text: [u8], space: u8) {
  require not is_ink(space)
  claim text.parts(space).flat_map(ink_of) == ink_of(text)

  // The parts join up to the text, and joining keeps their ink.
  parts_rejoin(text, text.parts(space), [space])
  survives_joining(text.parts(space), space)
}

pub proof fn survives_trimming(text: [u8]) { claim ink_of(text.trim()) == ink_of(text) }

pub proof fn survives_plain_spaces(text: [u8]) {
  claim ink_of(text.replace("\u{a0}", " ")) == ink_of(text)
}

pub proof fn spaces_have_none(count: Int) {
  claim ink_of(" ".repeat(count)).is_empty()

  if count > 0 { spaces_have_none(count - 1) }
}
