import ./lyric { read_runs }

// The line as it's drawn, with a plus for each joiner.
fn drawn(line: Str) -> Text {
  runs = with_whole_ligatures(read_runs(line, 0))
  var shown = ""
  for at, text in joined_texts(runs) {
    if runs[at].bracket is some(bracket) { shown.add("[{bracket.sign.name()}]") }
    shown.add(text.replace("{joiner}", "+"))
  }

  shown
}

test drawn {
  "سل[G]ام"                    => "س+[G]+لام"
  "سلَ[G][C]ام"                 => "س+[G][C]+لَام"
  "[C]سل[G]ام"                 => "[C]س+[G]+لام"
  "س[C]ل[G]ام"                 => "س+[C]+ل+[G]+ام"
  "سل[G]م"                     => "سل+[G]+م"
  "سل [G]ام"                   => "سل [G]ام"
  "سب[G]ام"                    => "سب+[G]+ام"
  "Halle[C]lu שָׁ[G]לוֹם 👩[G]🎤" => "Halle[C]lu שָׁ[G]לוֹם 👩[G]🎤"
}
