// Chooses the segments that play a stretch of a stream. Segments are opaque, so none can be cut:
// two that overlap can't both be played, and the first and last may reach outside the window.
import ./timeline { Encoder, Span }

// A segment, as far as a playlist is concerned.
pub data Piece { id: Text, encoder: Encoder, span: Span }

pub data Playlist { pieces: List<Piece>, gaps: List<Span> }

// `offered` may be in any order, and may have pieces from outside the window.
pub fn build(window: Span, offered: [Piece]) -> Playlist {
  candidates = offered.filter(piece => piece.span.overlaps(window)).sorted_by(it => it.span.start)
  pieces = choose(window, candidates)
  Playlist { gaps: gaps_around(window, pieces), pieces }
}

// The milliseconds of the window that are played.
pub fn coverage(window: Span, pieces: [Piece]) -> Int {
  pieces.sum(piece => time_inside(window, piece.span))
}

// A change of encoder counts even if there's a gap between the two pieces.
pub fn switch_count(pieces: [Piece]) -> Int {
  var count = 0
  for at in 1..pieces.size {
    if pieces[at - 1].encoder != pieces[at].encoder { count += 1 }
  }

  count
}

fn time_inside(window: Span, span: Span) -> Int {
  max(min(span.end, window.end) - max(span.start, window.start), 0)
}

fn gaps_around(window: Span, pieces: [Piece]) -> List<Span> {
  var gaps = List<Span>(), reached = window.start
  for piece in pieces {
    if reached < piece.span.start { gaps.push(Span { start: reached, end: piece.span.start }) }
    reached = piece.span.end
  }

  if reached < window.end { gaps.push(Span { start: reached, end: window.end }) }
  gaps
}

// How good a playlist is. The time on the spare only settles ties, in favor of the main encoder.
data Score { coverage: Int = 0, switches: Int = 0, time_on_spare: Int = 0 }

fn Score.beats(self, other: Score) -> Bool {
  if @coverage != other.coverage { return @coverage > other.coverage }
  if @switches != other.switches { return @switches < other.switches }
  @time_on_spare < other.time_on_spare
}

// The best scores for the rest of a playlist, by the encoder that was played last.
data Outlook {
  at_first: Score = Score {},
  after_main: Score = Score {},
  after_spare: Score = Score {},
}

fn Outlook.after(self, previous: Encoder?) -> Score {
  match previous {
    none => @at_first
    some(:main) => @after_main
    some(:spare) => @after_spare
  }
}

// Picks the best playlist from candidates that are sorted by their starts. Staying on one encoder
// until it has a gap isn't enough, since the last shared boundary may be long before that gap.
fn choose(window: Span, candidates: [Piece]) -> List<Piece> {
  outlooks = outlooks_for(window, candidates)
  var chosen = List<Piece>(), previous: Encoder? = none, at = 0
  while at < candidates.size {
    if outlooks[at].after(previous) == outlooks[at + 1].after(previous) {
      at += 1  // The best score can be had without this piece.
    } else {
      chosen.push(candidates[at])
      previous = candidates[at].encoder
      at = next_playable(candidates, at)
    }
  }

  chosen
}

// Returns the outlook with only `candidates[at..]` left, for each `at` up to their count.
fn outlooks_for(window: Span, candidates: [Piece]) -> List<Outlook> {
  var outlooks = List.filled(candidates.size + 1, Outlook {})
  for at in reverse 0..candidates.size {
    piece = candidates[at]
    rest = outlooks[next_playable(candidates, at)].after(piece.encoder)
    skipped = outlooks[at + 1]
    outlooks[at] = Outlook {
      at_first: better(skipped.at_first, played(window, none, piece, rest)),
      after_main: better(skipped.after_main, played(window, :main, piece, rest)),
      after_spare: better(skipped.after_spare, played(window, :spare, piece, rest)),
    }
  }

  outlooks
}

fn better(first: Score, second: Score) -> Score {
  if second.beats(first) { second } else { first }
}

// The score for playing `piece`, and then a playlist whose score is `rest`.
fn played(window: Span, previous: Encoder?, piece: Piece, rest: Score) -> Score {
  time = time_inside(window, piece.span)
  is_switch = previous is some(encoder) and encoder != piece.encoder
  Score {
    coverage: rest.coverage + time,
    switches: rest.switches + if is_switch { 1 } else { 0 },
    time_on_spare: rest.time_on_spare + if piece.encoder is :spare { time } else { 0 },
  }
}

// The position of the first candidate that starts once the one at `at` has ended. One encoder's
// segments never overlap, so each candidate is stepped over for at most one other.
fn next_playable(candidates: [Piece], at: Size) -> Size {
  var next = at + 1
  while next < candidates.size and candidates[next].span.start < candidates[at].span.end {
    next += 1
  }

  next
}
