import ./cue { Face }

fn bars_for(faces: [List<Face>]) -> List<Text> {
  cards = faces.map(each => Card { id: 0, sign: 0, cues: each.map(Cue.of) })
  bars_over(cards).map(bar => "{bar.cue.face.name} {bar.span.first}-{bar.span.last} in {bar.lane}")
}

expect bars_for([[], []]).is_empty()

test "cues that overlap are stacked, and others share a lane" {
  bars = bars_for([[:brows_up], [:brows_up, :head_nod], [:head_nod], [:smile]])
  expect bars == ["brows_up 0-1 in 0", "head_nod 1-2 in 1", "smile 3-3 in 0"]
}

test "a bar doesn't bridge a sign that lacks its cue" {
  expect bars_for([[:smile], [], [:smile]]) == ["smile 0-0 in 0", "smile 2-2 in 0"]
}
