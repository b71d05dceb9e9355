// Chooses the segments that play a stretch of a stream. Segments are opaque, so none can be cut:
// two that overlap can't both be played, and the first and last may reach outside the window.
part proofs/playlist

import ./timeline { Encoder, Millis, Span }

// A segment, as far as a playlist is concerned.
pub data Piece { id: Text, encoder: Encoder, span: Span }

pub data Playlist { pieces: List<Piece>, gaps: List<Span> }

// The terms that the claims use. They share nothing with the code.

pub spec fn includes(span: Span, moment: Int) -> Bool { span.start <= moment < span.end }

pub spec fn shared_time(first: Span, second: Span) -> Int {
  max(0, min(first.end, second.end) - max(first.start, second.start))
}

pub spec fn plays_in_order(pieces: [Piece]) -> Bool {
  every j in 0..pieces.size {
    every i in 0..j { pieces[i].span.end <= pieces[j].span.start }
  }
}

pub spec fn is_playlist_from(offered: [Piece], window: Span, pieces: [Piece]) -> Bool {
  plays_in_order(pieces)
    and every piece in pieces { offered.has(piece) and shared_time(window, piece.span) > 0 }
}

pub spec fn is_played(pieces: [Piece], moment: Int) -> Bool {
  any piece in pieces { includes(piece.span, moment) }
}

pub spec fn is_in_gap(gaps: [Span], moment: Int) -> Bool {
  any gap in gaps { includes(gap, moment) }
}

// The gaps are in order and apart, so none is stated twice or in two parts.
pub spec fn are_apart(gaps: [Span]) -> Bool {
  every i in 1..gaps.size { gaps[i - 1].end < gaps[i].start }
}

pub spec fn time_shown(window: Span, pieces: [Piece]) -> Int {
  pieces.sum(piece => shared_time(window, piece.span))
}

pub spec fn switches_after(previous: Encoder?, pieces: [Piece]) -> Int {
  first = pieces.first() else return 0
  is_switch = previous is some(encoder) and encoder != first.encoder
  switches_after(first.encoder, pieces[1..]) + if is_switch { 1 } else { 0 }
}

pub spec fn is_better(window: Span, previous: Encoder?, these: [Piece], those: [Piece]) -> Bool {
  time_shown(window, these) > time_shown(window, those)
    or (time_shown(window, these) == time_shown(window, those)
      and switches_after(previous, these) < switches_after(previous, those))
}

// `offered` may be in any order, and may have pieces from outside the window.
pub fn build(window: Span, offered: [Piece]) -> Playlist {
  claim is_playlist_from(offered, window, result.pieces)

  // Nobody sees a moment twice.
  claim every moment: Millis {
    every j in 0..result.pieces.size {
      every i in 0..j {
        not (includes(result.pieces[i].span, moment) and includes(result.pieces[j].span, moment))
      }
    }
  }

  // The gaps are exactly the moments of the window that aren't played.
  claim are_apart(result.gaps)
  claim every moment: Millis {
    is_in_gap(result.gaps, moment)
      == (includes(window, moment) and not is_played(result.pieces, moment))
  }

  // No playlist shows more, or as much with fewer switches.
  claim every rival: List<Piece> {
    if is_playlist_from(offered, window, rival) {
      not is_better(window, none, rival, result.pieces)
    }
  }

  candidates = offered.filter(piece => piece.span.overlaps(window)).sorted_by(it => it.span.start)
  pieces = choose(window, candidates)

  proof is_playable(window, candidates, 0, none)
  prove every rival: List<Piece> {
    if is_playlist_from(offered, window, rival) { not is_better(window, none, rival, pieces) }
  } by {
    is_unbeaten(window, candidates, 0, none, rival)
  }

  Playlist { gaps: gaps_around(window, pieces), pieces }
}

// The milliseconds of the window that are played.
pub fn coverage(window: Span, pieces: [Piece]) -> Int {
  claim result == time_shown(window, pieces)

  pieces.sum(piece => time_inside(window, piece.span))
}

// A change of encoder counts even if there's a gap between the two pieces.
pub fn switch_count(pieces: [Piece]) -> Int {
  claim result == switches_after(none, pieces)

  var count = 0
  for at in 1..pieces.size {
    if pieces[at - 1].encoder != pieces[at].encoder { count += 1 }
  }

  count
}

fn time_inside(window: Span, span: Span) -> Int {
  max(min(span.end, window.end) - max(span.start, window.start), 0)
}

fn gaps_around(window: Span, pieces: [Piece]) -> List<Span> {
  proved require plays_in_order(pieces)
  proved require every piece in pieces { shared_time(window, piece.span) > 0 }
  claim are_apart(result)
  claim every moment: Millis {
    is_in_gap(result, moment) == (includes(window, moment) and not is_played(pieces, moment))
  }

  var gaps = List<Span>(), reached = window.start
  for at, piece in pieces {
    invariant reached == if at == 0 { window.start } else { pieces[at - 1].span.end }
    invariant every moment: Millis {
      is_in_gap(gaps, moment)
        == (includes(window, moment) and moment < reached and not is_played(pieces, moment))
    }

    if reached < piece.span.start { gaps.push(Span { start: reached, end: piece.span.start }) }
    reached = piece.span.end
  }

  if reached < window.end { gaps.push(Span { start: reached, end: window.end }) }
  gaps
}

// How good a playlist is. The time on the spare only settles ties, in favor of the main encoder.
data Score { coverage: Int = 0, switches: Int = 0, time_on_spare: Int = 0 }

fn Score.beats(self, other: Score) -> Bool {
  if @coverage != other.coverage { return @coverage > other.coverage }
  if @switches != other.switches { return @switches < other.switches }
  @time_on_spare < other.time_on_spare
}

// The best scores for the rest of a playlist, by the encoder that was played last.
data Outlook {
  at_first: Score = Score {},
  after_main: Score = Score {},
  after_spare: Score = Score {},
}

fn Outlook.after(self, previous: Encoder?) -> Score {
  match previous {
    none => @at_first
    some(:main) => @after_main
    some(:spare) => @after_spare
  }
}

// Picks the best playlist from candidates that are sorted by their starts. Staying on one encoder
// until it has a gap isn't enough, since the last shared boundary may be long before that gap.
fn choose(window: Span, candidates: [Piece]) -> List<Piece> {
  claim result == best_from(window, candidates, 0, none)

  outlooks = outlooks_for(window, candidates)
  var chosen = List<Piece>(), previous: Encoder? = none, at = 0
  while at < candidates.size {
    invariant chosen + best_from(window, candidates, at, previous)
      == best_from(window, candidates, 0, none)

    prove is_score_of(
      outlooks[at + 1].after(previous),
      window,
      previous,
      best_from(window, candidates, at + 1, previous),
    )
    if outlooks[at].after(previous) == outlooks[at + 1].after(previous) {
      at += 1  // The best score can be had without this piece.
    } else {
      chosen.push(candidates[at])
      previous = candidates[at].encoder
      at = next_playable(candidates, at)
    }
  }

  chosen
}

// Returns the outlook with only `candidates[at..]` left, for each `at` up to their count.
fn outlooks_for(window: Span, candidates: [Piece]) -> List<Outlook> {
  claim result.size == candidates.size + 1
  claim every at in 0..result.size { is_outlook_at(result[at], window, candidates, at) }

  var outlooks = List.filled(candidates.size + 1, Outlook {})
  for at in reverse 0..candidates.size {
    invariant outlooks.size == candidates.size + 1
    invariant every i in at..outlooks.size { is_outlook_at(outlooks[i], window, candidates, i) }

    piece = candidates[at]
    rest = outlooks[next_playable(candidates, at)].after(piece.encoder)
    skipped = outlooks[at + 1]
    spec tail =
      best_from(window, candidates, first_from(candidates, at + 1, piece.span.end), piece.encoder)
    prove is_score_of(rest, window, piece.encoder, tail)
    proof score_with_first(window, none, piece, tail)
    proof score_with_first(window, :main, piece, tail)
    proof score_with_first(window, :spare, piece, tail)
    outlooks[at] = Outlook {
      at_first: better(skipped.at_first, played(window, none, piece, rest)),
      after_main: better(skipped.after_main, played(window, :main, piece, rest)),
      after_spare: better(skipped.after_spare, played(window, :spare, piece, rest)),
    }
  }

  outlooks
}

fn better(first: Score, second: Score) -> Score {
  if second.beats(first) { second } else { first }
}

// The score for playing `piece`, and then a playlist whose score is `rest`.
fn played(window: Span, previous: Encoder?, piece: Piece, rest: Score) -> Score {
  time = time_inside(window, piece.span)
  is_switch = previous is some(encoder) and encoder != piece.encoder
  Score {
    coverage: rest.coverage + time,
    switches: rest.switches + if is_switch { 1 } else { 0 },
    time_on_spare: rest.time_on_spare + if piece.encoder is :spare { time } else { 0 },
  }
}

// The position of the first candidate that starts once the one at `at` has ended. One encoder's
// segments never overlap, so each candidate is stepped over for at most one other.
fn next_playable(candidates: [Piece], at: Size) -> Size {
  claim if at < candidates.size {
    result == first_from(candidates, at + 1, candidates[at].span.end)
  }

  var next = at + 1
  while next < candidates.size and candidates[next].span.start < candidates[at].span.end {
    next += 1
  }

  next
}
