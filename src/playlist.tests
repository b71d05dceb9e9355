import sim

fn span(start: Int, end: Int) -> Span { Span { start, end } }

// One encoder's segments, which run from each of these boundaries to the next.
fn track(encoder: Encoder, boundaries: [Int]) -> List<Piece> {
  List.filled_by(boundaries.size - 1, at => {
    Piece { id: "", encoder, span: span(boundaries[at], boundaries[at + 1]) }
  })
}

test "with no footage, the whole window is one gap" {
  expect build(span(3, 9), []) == Playlist { pieces: [], gaps: [span(3, 9)] }
}

test "the main encoder plays when both are whole" {
  offered = track(:spare, [0, 2, 4, 6]) + track(:main, [0, 3, 6])
  expect build(span(0, 6), offered) == Playlist { pieces: track(:main, [0, 3, 6]), gaps: [] }
}

test "a whole spare is better than switching around the main encoder's gap" {
  offered = track(:main, [0, 2]) + track(:main, [4, 6]) + track(:spare, [0, 2, 4, 6])
  expect build(span(0, 6), offered).pieces == track(:spare, [0, 2, 4, 6])
}

test "it crosses at the last shared boundary, however long that is before the gap" {
  offered = track(:main, [0, 2, 4, 6, 8]) + track(:spare, [2, 5, 7, 10])
  pieces = track(:main, [0, 2]) + track(:spare, [2, 5, 7, 10])
  expect build(span(0, 10), offered) == Playlist { pieces, gaps: [] }
}

test "with no shared boundary, it crosses where the least is lost, and states that gap" {
  offered = track(:main, [0, 10, 20]) + track(:spare, [11, 25, 30])
  pieces = track(:main, [0, 10]) + track(:spare, [11, 25, 30])
  expect build(span(0, 30), offered) == Playlist { pieces, gaps: [span(10, 11)] }
}

test "one more millisecond is worth two switches" {
  offered = track(:main, [0, 5]) + track(:spare, [5, 6]) + track(:main, [6, 9])
  expect build(span(0, 9), offered).pieces == offered
}

test "only time inside the window counts" {
  offered = track(:main, [0, 101]) + track(:spare, [99, 103])
  expect build(span(100, 104), offered)
    == Playlist { pieces: track(:spare, [99, 103]), gaps: [span(103, 104)] }
}

test "a segment that only touches the window is left out" {
  expect build(span(2, 4), track(:main, [0, 2, 4, 6])).pieces == track(:main, [2, 4])
}

test "the whole timeline can be one window" {
  last = (1 << 53) - 1
  playlist = build(span(0, last), track(:main, [0, 1]) + track(:spare, [1, last]))
  expect coverage(span(0, last), playlist.pieces) == last and playlist.gaps == []
}

// The model below looks at one moment at a time, and tries every subset of what's offered.
const moments = 24

fn times_played(pieces: [Piece], moment: Int) -> Int {
  pieces.count(piece => piece.span.start <= moment < piece.span.end)
}

// Returns (coverage, switches, time on the spare), or none if a moment is repeated.
fn judge(window: Span, pieces: [Piece]) -> (Int, Int, Int)? {
  var covered = 0, switches = 0, on_spare = 0, last: Encoder? = none
  for moment in 0..moments {
    if times_played(pieces, moment) > 1 { return none }
    piece = pieces.first_where(it => it.span.start <= moment < it.span.end) else continue
    if not (window.start <= moment < window.end) { continue }
    covered += 1
    if last is some(encoder) and encoder != piece.encoder { switches += 1 }
    if piece.encoder is :spare { on_spare += 1 }
    last = piece.encoder
  }

  (covered, switches, on_spare)
}

fn best_subset(window: Span, offered: [Piece]) -> (Int, Int, Int) {
  var best = (0, 0, 0)
  for mask in 0..1 << offered.size {
    var subset = List<Piece>()
    for at, piece in offered {
      if ((mask >> at) & 1) == 1 { subset.push(piece) }
    }

    score = judge(window, subset) else continue
    if (-score.0, score.1, score.2) < (-best.0, best.1, best.2) { best = score }
  }

  best
}

fn expect_agreement(window: Span, offered: [Piece]) {
  Playlist { pieces, gaps } = build(window, offered)
  best = best_subset(window, offered)
  expect judge(window, pieces) == some(best)
  expect (coverage(window, pieces), switch_count(pieces)) == (best.0, best.1)
  expect pieces.all(piece => offered.has(piece)) and pieces.map(it => it.span.start).is_sorted()
  for moment in 0..moments {
    is_missing = window.start <= moment < window.end and times_played(pieces, moment) == 0
    expect gaps.count(gap => gap.start <= moment < gap.end) == if is_missing { 1 } else { 0 }
  }

  for at in 1..gaps.size { expect gaps[at - 1].end < gaps[at].start }
}

// Five segments in a row, of which about one in four was lost.
fn lossy_track(encoder: Encoder) -> List<Piece> {
  var boundaries: List<Int> = [Sim.below(3)]
  for at in 0..5 { boundaries.push(boundaries[at] + 1 + Sim.below(4)) }
  var arrived = List<Piece>()
  for piece in track(encoder, boundaries) {
    if Sim.below(4) > 0 { arrived.push(piece) }
  }

  arrived
}

type Start = Int where 0 <= it < 8
type Length = Int where 1 <= it <= 16

test "no subset of two lossy tracks does better" (start: Start, length: Length) {
  expect_agreement(span(start, start + length), lossy_track(:spare) + lossy_track(:main))
}

test "no subset of unsorted, overlapping or repeated pieces does better" (
  start: Start,
  length: Length,
  drawn: [(Encoder, Start, Length); 7],
) {
  offered =
    drawn.map(((encoder, from, size)) => Piece { id: "", encoder, span: span(from, from + size) })
  expect_agreement(span(start, start + length), offered)
}
