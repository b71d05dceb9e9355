// The stored rows. They're kept in memory, and each change is synced to a log on disk before its
// response is sent.

// How rows are found.
part state/indexes, state/stretch, state/tracks, state/needs

// A hold's row and its life, and what a takedown blocks.
part state/hold_life, state/takedowns

// What every change has to keep true.
part state/rules, state/footage_rules, state/caller_rules, state/guarded_rules, state/limits
part state/invariants

import error
import json { Json }
import system
import server/attachments { File }
import server/saved_state { Tx }
import server/store
import ./access { Role }
import ./timeline { Encoder, Millis, Span }

pub type Title = Text where 1 <= it.char_count() <= 200

pub data Stream { host: Text, title: Title }

// A key is stored under its encoder's id, which is who its uploads are made by.
pub data EncoderKey { stream: Text, encoder: Encoder, hash: Text }

pub fn encoder_id(stream: Str, encoder: Encoder) -> Text { "encoder:{encoder.name}:{stream}" }

pub const max_segment_ms = 60_000

pub data Segment {
  stream: Text,
  encoder: Encoder,
  span: Span,
  file: File,
  number: Int,         // Uploads are numbered from 1 as they arrive, across all streams.
  host: Text? = none,  // the stream's. Older builds didn't record this, or `received_at`.
  received_at: Moment? = none,
  expires_at: Moment,
  is_kept: Bool = false,  // Its time is up, but it was needed when that was last checked.
}

// The platform's own id for a product.
pub type Product = Text where 1 <= it.char_count() <= 200

pub data Clip { stream: Text, product: Product, span: Span }

// This is true of both encoders' segments, since a late upload can change which ones are played.
pub fn Clip.needs(self, segment: Segment) -> Bool {
  @stream == segment.stream and @span.overlaps(segment.span)
}

pub type Remark = Text where 1 <= it.char_count() <= 2_000
pub data Closing is Json { outcome: Remark, closed_by: Text, closed_at: Moment }

// It has its own copy of the clip, which may be corrected or withdrawn meanwhile.
pub data Dispute {
  clip_id: Text,
  clip: Clip,
  // Segments with a higher `number` aren't evidence. They came after this was opened or, if the
  // clip was held then, after that hold began.
  upload_count: Int,
  reason: Remark,
  opened_by: Text,
  opened_at: Moment,
  closed: Closing? = none,
  corrected_clip: Text? = none,  // the clip's own id, if `clip_id` is that of a held correction
  // The `Hold.order` of the clip's latest correction when this was opened. Later ones are left out.
  last_correction_order: Text? = none,
}

pub Dispute is store.Row { last_correction_order as "last_correction" }

pub type DisputeStatus = open | closed

// A stretch that something has stopped needing, whose kept segments are still to be checked again.
// Releases take turns by `due`. A track has one, under its stream and its encoder's name. Older
// builds made one for each need, under that need's id.
pub data Release {
  stream: Text,
  encoder: Encoder,
  span: Span,
  due: Moment,
  next: Span? = none,  // has all that's been released meanwhile, and follows `span`
}

pub type State {
  pub streams: store.Table<Text, Stream, store.InMemory, StreamIndexes> = store.Table(),
  pub encoder_keys: store.Table<Text, EncoderKey, store.InMemory, KeyIndexes> = store.Table(),
  pub segments: store.Table<Text, Segment, store.InMemory, SegmentIndexes> = store.Table(),
  pub clips: store.Table<Text, Clip, store.InMemory, ClipIndexes> = store.Table(),  // the live ones
  pub holds: store.Table<Text, Hold, store.InMemory, HoldIndexes> = store.Table(),
  pub disputes: store.Table<Text, Dispute, store.InMemory, DisputeIndexes> = store.Table(),
  pub releases: store.Table<(Text, Text), Release, store.InMemory, ReleaseIndexes> = store.Table(),
  pub upload_count: Int = 0,  // the latest segment's `number`
}

pub State is store.Tables

pub const database = saved_state.Database<State>.new()

pub fn State.host_of(self, stream: Str) -> Text {
  @streams.get(stream)?.host else panic("streams are never removed")
}

pub fn State.is_host_of(self, member: Str, stream: Str) -> Bool {
  @streams.get(stream) is some(found) and found.host == member
}

// Whether some moment of the clip is in the segment. It's for claims, so it doesn't call `needs`.
pub spec fn shares_a_moment(clip: Clip, segment: Segment) -> Bool {
  clip.stream == segment.stream
    and max(clip.span.start, segment.span.start) < min(clip.span.end, segment.span.end)
}
