// Why `choose` finds the best playlist. `best_from` says what it picks, with no table of scores,
// and `is_unbeaten` shows by induction that no other playlist does better.
part of playlist

spec fn is_sorted_by_start(pieces: [Piece]) -> Bool {
  every j in 0..pieces.size {
    every i in 0..j { pieces[i].span.start <= pieces[j].span.start }
  }
}

spec fn is_drawn_from(pieces: [Piece], candidates: [Piece], at: Int) -> Bool {
  every piece in pieces {
    any i in max(at, 0)..candidates.size { candidates[i] == piece }
  }
}

spec fn spare_time(window: Span, pieces: [Piece]) -> Int {
  first = pieces.first() else return 0
  spare_time(window, pieces[1..])
    + if first.encoder is :spare { shared_time(window, first.span) } else { 0 }
}

spec fn is_score_of(score: Score, window: Span, previous: Encoder?, pieces: [Piece]) -> Bool {
  score.coverage == time_shown(window, pieces)
    and score.switches == switches_after(previous, pieces)
    and score.time_on_spare == spare_time(window, pieces)
}

spec fn is_preferred(window: Span, previous: Encoder?, these: [Piece], those: [Piece]) -> Bool {
  is_better(window, previous, these, those)
    or (not is_better(window, previous, those, these)
      and spare_time(window, these) < spare_time(window, those))
}

// The first position from `from` on whose candidate starts at `time` or later.
spec fn first_from(candidates: [Piece], from: Int, time: Int) -> Int {
  decreases candidates.size - from
  claim from <= result <= max(from, candidates.size)
  claim if from >= 0 {
    every i in from..result { candidates[i].span.start < time }
  }

  claim if from >= 0 and result < candidates.size { candidates[result].span.start >= time }

  if 0 <= from < candidates.size and candidates[from].span.start < time {
    first_from(candidates, from + 1, time)
  } else {
    from
  }
}

spec fn best_from(window: Span, candidates: [Piece], at: Int, previous: Encoder?) -> [Piece] {
  decreases candidates.size - at

  if at < 0 or at >= candidates.size { return [] }
  piece = candidates[at]
  next = first_from(candidates, at + 1, piece.span.end)
  taken = [piece] + best_from(window, candidates, next, piece.encoder)
  skipped = best_from(window, candidates, at + 1, previous)
  if is_preferred(window, previous, taken, skipped) { taken } else { skipped }
}

spec fn is_outlook_at(outlook: Outlook, window: Span, candidates: [Piece], at: Int) -> Bool {
  is_score_of(outlook.at_first, window, none, best_from(window, candidates, at, none))
    and is_score_of(outlook.after_main, window, :main, best_from(window, candidates, at, :main))
    and is_score_of(outlook.after_spare, window, :spare, best_from(window, candidates, at, :spare))
}

// The three parts of a score, for a playlist that begins with `piece`.
proof fn score_with_first(window: Span, previous: Encoder?, piece: Piece, rest: [Piece]) {
  claim time_shown(window, [piece] + rest)
    == shared_time(window, piece.span) + time_shown(window, rest)
  claim switches_after(previous, [piece] + rest)
    == switches_after(piece.encoder, rest)
      + if previous is some(encoder) and encoder != piece.encoder { 1 } else { 0 }
  claim spare_time(window, [piece] + rest)
    == spare_time(window, rest)
      + if piece.encoder is :spare { shared_time(window, piece.span) } else { 0 }
}

proof fn is_playable(window: Span, candidates: [Piece], at: Int, previous: Encoder?) {
  require at >= 0, is_sorted_by_start(candidates)
  decreases candidates.size - at
  claim is_drawn_from(best_from(window, candidates, at, previous), candidates, at)
  claim plays_in_order(best_from(window, candidates, at, previous))

  if at < candidates.size {
    piece = candidates[at]
    next = first_from(candidates, at + 1, piece.span.end)
    is_playable(window, candidates, at + 1, previous)
    is_playable(window, candidates, next, piece.encoder)
  }
}

proof fn is_unbeaten(
  window: Span,
  candidates: [Piece],
  at: Int,
  previous: Encoder?,
  rival: [Piece],
) {
  require at >= 0, is_sorted_by_start(candidates)
  require plays_in_order(rival), is_drawn_from(rival, candidates, at)
  decreases candidates.size - at
  claim not is_better(window, previous, rival, best_from(window, candidates, at, previous))

  if at >= candidates.size { return }
  if rival.first() == some(candidates[at]) {
    // The rest of the rival starts after this piece ends, so it can't beat the best from there.
    piece = candidates[at]
    next = first_from(candidates, at + 1, piece.span.end)
    is_unbeaten(window, candidates, next, piece.encoder, rival[1..])
    score_with_first(window, previous, piece, best_from(window, candidates, next, piece.encoder))
  } else {
    // No candidate starts earlier than this one, so a rival that doesn't begin with it lacks it.
    prove if not rival.is_empty() { candidates[at].span.start <= rival[0].span.start }
    is_unbeaten(window, candidates, at + 1, previous, rival)
  }
}
