import ./lyric { read_runs }

fn laid_out(line: Str, columns: Int) -> List<Text> { lay_out(read_runs(line, 0), columns) }

expect laid_out("A[G]mazing [C]grace", 72) == [" G      C", "Amazing grace"]
expect laid_out("A[G]mazing [C]grace", 12) == [" G", "Amazing", "C", "grace"]
expect laid_out("[F#m7]go[E]ing", 72) == ["F#m7 E", "go---ing"]
expect laid_out("été 空 [G]la", 72) == ["       G", "été 空 la"]
expect laid_out("[G][C] [D]", 72) == ["G C D"]
expect laid_out("[(Bb)]go[C]ing", 72) == ["(Bb) C", "go---ing"]
