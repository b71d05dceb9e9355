// A hold keeps footage that shoppers have lost, so that support can still find and dispute it.
// `begin_hold` adds its row, as one of three kinds. The row outlasts the hold, in one of the later
// stages below, until `expiry.end_holds` removes it.
part of state

pub type HoldKind =
  | withdrawal        // Its host withdrew the clip. The row has the clip's id.
  | takedown          // Support withdrew it, which also blocks some of its moments.
  | correction(Text)  // Its host cut footage out of the clip with this id. The row has a new one.

pub type HoldStage =
  | held              // Only at this stage can it be listed, played, disputed or restored.
  | restored          // The clip is live again, and keeps its own footage. The row is a leftover.
  | kept_for_dispute  // A correction's time is up, but an open dispute still needs its footage.
  | ended             // It needs nothing. The row goes soon, or once a full disk has room.

pub data Hold {
  clip: Clip,         // as it was just before the hold began
  upload_count: Int,  // Segments with a higher `number` came later, and aren't held.
  order: Text,        // It sorts after that of every earlier hold, even if the clock was set back.
  withdrawn_at: Moment,
  held_until: Moment,
  is_taken_down: Bool,
  is_restored: Bool = false,
  corrected_clip: Text? = none,  // Only a correction has this.
  // For a takedown, the latest end of any segment that its clip had, or 0 if it had none. Nothing
  // after that is blocked. Older builds didn't record it, so their takedowns block the whole clip.
  footage_end: Millis? = none,
}

pub Hold is store.Row { order as "withdrawal" }

// This replaces the leftover row, if the clip has just been restored.
pub fn State.begin_hold(
  edit self,
  edit tx: Tx,
  id: Str,
  clip: Clip,
  kind: HoldKind,
  period: Duration,
) {
  if @holds.get(id)?.is_restored == false { panic("a live clip isn't held") }
  @holds.put(id, Hold {
    clip,
    upload_count: @upload_count,
    order: tx.new_id(),
    withdrawn_at: tx.now,
    held_until: tx.now + period,
    is_taken_down: kind is :takedown,
    corrected_clip: if kind is :correction(clip_id) { clip_id } else { none },
    footage_end: if kind is :takedown { @footage_end(clip) } else { none },
  })
}

// The row is left for the job. A store that's nearly full lets through a change that removes a row,
// and a restore has to be refused then.
pub fn State.restore(edit self, id: Str, hold: Hold) {
  @holds.put(id, Hold { ..hold, is_restored: true })
  @clips.insert(id, hold.clip)
}

pub fn State.stage_of(self, hold: Hold, now: Moment) -> HoldStage {
  if not hold.is_over(now) { return :held }
  if hold.is_restored { return :restored }
  if @is_included_in_dispute(hold) { :kept_for_dispute } else { :ended }
}

// Whether it's past the stage `held`. Routes treat it as gone from then on.
pub fn Hold.is_over(self, now: Moment) -> Bool { @is_restored or @held_until <= now }

pub fn State.held(self, clip_id: Str, now: Moment) -> Hold? {
  claim result == match @holds.row(clip_id) {
    some(hold) if not hold.is_restored and now < hold.held_until => some(hold)
    else => none
  }

  hold = try @holds.get(clip_id)
  if hold.is_over(now) { none } else { hold }
}

pub fn State.still_needs_footage(self, hold: Hold, now: Moment) -> Bool {
  claim result == (not hold.is_restored and @is_in_force(hold, now))

  @stage_of(hold, now) is :held | :kept_for_dispute
}

// Whether the hold is a correction of the disputed clip, and was held when this was opened. A clip
// may have thousands, and any number of disputes, so those share the holds' rows.
pub fn Dispute.includes(self, hold: Hold) -> Bool {
  hold.corrected_clip == some(@clip_id)
    and @last_correction_order is some(last)
    and hold.order <= last
    and not hold.is_over(@opened_at)
}

// The `order` of the clip's latest correction that has a hold.
pub fn State.last_correction_order(self, clip_id: Str) -> Text? {
  claim every id: Text {
    if @holds.row(id) is some(hold) and not hold.is_restored and hold.corrected_clip == clip_id {
      result is some(last) and hold.order <= last
    }
  }

  latest = @holds.all_by(it => it.corrected).under(clip_id).reversed().limit(1).values()
  latest.first()?.order
}

// This is only ever true of a correction. A dispute about the held clip itself has its own copy of
// that clip, and so doesn't need the row.
pub fn State.is_included_in_dispute(self, hold: Hold) -> Bool {
  claim result == any id: Text {
    @disputes.row(id) is some(dispute) and dispute.closed is none and dispute.includes(hold)
  }

  clip_id = hold.corrected_clip else return false
  later =
    @disputes.all_by(it => it.last_correction_order).under(clip_id).from((clip_id, hold.order))
  later.any(row => row.read(dispute => dispute.includes(hold)))
}
