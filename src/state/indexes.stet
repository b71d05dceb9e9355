// What each table's rows are found by. needs.stet explains blocks, and tracks.stet positions.
part of state

pub data StreamIndexes { host: store.Index<Text> }

pub StreamIndexes is store.Indexes<Text, Stream> {
  fn add_keys(edit self, _id: Text, stream: Stream) { @host.add(stream.host) }
}

pub data KeyIndexes { hash: store.Index<Text> }

pub KeyIndexes is store.Indexes<Text, EncoderKey> {
  fn add_keys(edit self, _id: Text, key: EncoderKey) { @hash.add_unique(key.hash) }
}

// A track is what one encoder has sent to one stream.
pub data SegmentIndexes {
  track: store.Index<(Text, Text)>,
  start: store.Index<(Text, Int)>,
  expires: store.Index<Moment>,
  host_expires: store.Index<(Text, Moment)>,
}

pub SegmentIndexes is store.Indexes<Text, Segment> {
  fn add_keys(edit self, _id: Text, segment: Segment) {
    @track.add((segment.stream, segment.encoder.name))
    @start.add((segment.stream, position(segment.encoder, segment.span.start)))
    if not segment.is_kept {
      @expires.add(segment.expires_at)
      if segment.host is some(host) { @host_expires.add((host, segment.expires_at)) }
    }
  }
}

pub data ClipIndexes {
  stream: store.Index<Text>,
  product: store.Index<Text>,
  block: store.Index<(Text, Int)>,
}

pub ClipIndexes is store.Indexes<Text, Clip> {
  fn add_keys(edit self, _id: Text, clip: Clip) {
    @stream.add(clip.stream)
    @product.add(clip.product)
    @block.add((clip.stream, first_block(clip.span)))
    @block.add((clip.stream, last_block(clip.span)))
  }
}

pub data HoldIndexes {
  stream: store.Index<(Text, Text)>,             // (stream, order)
  product: store.Index<(Text, Text)>,            // (product, order)
  taken_down: store.Index<Text>,                 // stream, for takedowns
  corrected: store.Index<(Text, Text)>,          // (corrected_clip, order), for corrections
  began: store.Index<(Text, Int)>,               // (stream, upload_count)
  ends: store.Index<Moment>,                     // when the row is due to be removed
  stream_ends: store.Index<(Text, Moment)>,      // (stream, held_until), except for corrections
  correction_ends: store.Index<(Text, Moment)>,  // the same, for corrections
  first_block: store.Index<(Text, Int)>,
  last_block: store.Index<(Text, Int)>,
}

pub HoldIndexes is store.Indexes<Text, Hold> {
  fn add_keys(edit self, _id: Text, hold: Hold) {
    // A restore's leftover is found only by the job that removes rows, and is due for that at once.
    if hold.is_restored { return @ends.add(Moment.epoch()) }
    @stream.add((hold.clip.stream, hold.order))
    @product.add((hold.clip.product, hold.order))
    if hold.is_taken_down { @taken_down.add(hold.clip.stream) }
    @began.add((hold.clip.stream, hold.upload_count))
    @ends.add(hold.held_until)
    @first_block.add((hold.clip.stream, first_block(hold.clip.span)))
    @last_block.add((hold.clip.stream, last_block(hold.clip.span)))
    if hold.corrected_clip is some(clip_id) {
      @corrected.add((clip_id, hold.order))
      @correction_ends.add((hold.clip.stream, hold.held_until))
    } else {
      @stream_ends.add((hold.clip.stream, hold.held_until))
    }
  }
}

pub data DisputeIndexes {
  status: store.Index<Text>,
  open_block: store.Index<(Text, Int)>,
  last_correction_order: store.Index<(Text, Text)>,
}

pub DisputeIndexes is store.Indexes<Text, Dispute> {
  fn add_keys(edit self, _id: Text, dispute: Dispute) {
    if dispute.closed is none {
      @status.add(DisputeStatus.open.name)
      @open_block.add((dispute.clip.stream, first_block(dispute.clip.span)))
      @open_block.add((dispute.clip.stream, last_block(dispute.clip.span)))
      if dispute.last_correction_order is some(last) {
        @last_correction_order.add((dispute.clip_id, last))
      }
    } else {
      @status.add(DisputeStatus.closed.name)
    }
  }
}

pub data ReleaseIndexes { due: store.Index<Moment> }

pub ReleaseIndexes is store.Indexes<(Text, Text), Release> {
  fn add_keys(edit self, _key: (Text, Text), release: Release) { @due.add(release.due) }
}
