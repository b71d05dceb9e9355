// Rows for the tests that build a State by hand. All of them are in the stream "s", and their clock
// stands at `Moment.epoch()`.
import server/attachments
import ./state { Clip, Dispute, Hold, Segment, Stream }
import ./timeline { Span }

pub fn stream_of(host: Str) -> Stream { Stream { host, title: "Sale" } }

// The main encoder's first upload, whose time has just run out.
pub fn segment_of(start: Int, end: Int) -> Segment {
  Segment {
    stream: "s",
    encoder: :main,
    span: Span { start, end },
    file: attachments.fake_file(),
    number: 1,
    expires_at: Moment.epoch(),
  }
}

pub fn clip_of(start: Int, end: Int) -> Clip { clip_over(Span { start, end }) }
pub fn clip_over(span: Span) -> Clip { Clip { stream: "s", product: "tea", span } }

// Its host has just withdrawn the clip, which is held for 1 ms.
pub fn hold_of(clip: Clip, upload_count: Int = 1) -> Hold {
  Hold {
    clip,
    upload_count,
    order: "w",
    withdrawn_at: Moment.epoch(),
    held_until: Moment.epoch() + 1ms,
    is_taken_down: false,
  }
}

// Sue has just disputed the clip, whose id is "c".
pub fn dispute_of(clip: Clip, upload_count: Int = 1) -> Dispute {
  Dispute {
    clip_id: "c",
    clip,
    upload_count,
    reason: "a",
    opened_by: "sue",
    opened_at: Moment.epoch(),
  }
}
