# Notes
There are no open questions about the spec.

## Rules that must always hold
1. A playlist never repeats a moment.
2. A playlist states every gap exactly: each moment of the clip is either played or in a stated gap, and never both.
3. A playlist shows as much of the pitch as any could, and among those that show as much it switches encoder least.
4. When an upload gets 200 or 201, its bytes can then be fetched. A segment never gets other bytes or times than it first had.
5. No segment that's longer than 60,000 ms is accepted. Longer ones that an older build stored stay, and play.
6. A segment is never lost while a live clip, a held clip or an open dispute needs it. Footage that nothing needs expires, but never early.
7. Deleting footage doesn't hold up a live upload, and expiry doesn't fall behind a host's uploads for good. The end of one host's holds never stops support from opening a dispute, or another host's footage from being freed.
8. A corrected clip keeps its id, its stream and its product, and plays just what a new mark of its times would.
9. Footage that shoppers lose by a withdrawal or a correction stays stored for the whole hold, and support can find and dispute it, whatever its host does. A hold neither shows nor keeps later uploads.
10. Only a restore ends a hold early, and nothing changes its `held_until`, not even a dispute. From `held_until` on, a held clip is in no list, blocks nothing and gets 404 everywhere.
11. A takedown blocks the moments of its clip that come before the latest end in its `footage`, and none if it has no footage. While it's held, its host can't mark or restore a clip that has a blocked moment in that stream, or add one to a clip by a correction. A takedown by an older build blocks its whole clip.
12. An open dispute plays its clip as it was when the dispute was opened, or at its withdrawal if it was held then, whatever happens to the clip later. It lists exactly the footage that the clip and its held corrections had then, and support can fetch all of it.
13. Only a stream's own encoders add to it, and only its host marks or corrects its clips. Only that host or support withdraws a clip. A host restores only what they withdrew, and support only what was taken down. Only support opens or closes a dispute. A write is refused if its caller has lost the role for it meanwhile.
14. Nobody restores a takedown or closes a dispute in a stream of their own.
15. Shoppers can fetch only footage that a live clip overlaps, and see nothing of a held clip. No reply tells a shopper or another host of unmarked footage.
16. No reply tells a shopper or a host of a dispute, apart from the footage that it keeps.

## Other rules

### Accounts
- A member has one role, and a new one's is `member`, which allows nothing more than a shopper can do. Support can't host, and an admin only gives roles. An admin can't change an admin's role, even their own.
- A read is judged by the role that its caller had when it began.
- While a stream's owner isn't a host, its keys get 403 `not_a_host`, even for a resend. Its clips stay live until support withdraws them.
- Streams and accounts are never deleted, and a key works until it's replaced or revoked.

### Uploads
- A segment that overlaps its encoder's footage gets 409 `overlap`, unless it repeats one with the same times and bytes. An empty one gets 400. One that's too long gets `too_long`, even if it overlaps or repeats another.

### Playlists
- Between playlists that tie on coverage and switches, the one with the least time on the spare is chosen. Only time inside the clip counts as coverage.
- A playlist may change encoder where the two share no boundary, but only across a gap that it states. That counts as a switch.
- A clip's playlist is built on each request, so a late segment can fill a gap or change the encoder. Links from an earlier playlist go on working, for as long as the clip overlaps their segments.
- Players fetch whole segments, so a plain `Range` header is ignored.

### Clips
- A clip is live until it's withdrawn, and doesn't expire with age.
- A clip or a dispute keeps the whole of each segment that overlaps it, from both encoders, played or not. It gets no margin beyond that.
- A clip may be marked before its footage arrives, and may overlap other clips. Footage that has already expired shows as a gap.
- A corrected or restored clip keeps its place in the lists. Correcting it to the times that it already has changes nothing.
- A product is any text, compared exactly. It isn't checked against a catalog.

### Holds
- Correcting a clip back doesn't end the hold on its earlier times.
- A clip is taken down if whoever withdrew it was support at the time, even its own former host.
- Clips that overlap a takedown stay live, and a correction may keep or trim the blocked moments that they already have. Support may restore one takedown while another that overlaps it is held.
- Changing `HOLD` only affects later corrections and withdrawals, including that of a restored clip. With `HOLD=0`, a host who withdraws or cuts an old clip before any dispute is opened destroys that footage, and a takedown blocks nothing.

### Disputes
- A clip may have several disputes. A closed one stays on record, and can't be reopened.
- A dispute keeps every segment that overlaps its clip, even later uploads that it doesn't show, since a late one may be the only record of a gap. Of its clip's held corrections, it keeps only the footage that they had.
- A disputed clip can be corrected, withdrawn and restored. Its host may infer the dispute from footage that outlasts its time: they can still play that or mark it again, it still refuses an overlapping upload, and it still counts against their quota.
- A former host who's now support gets 403 `own_clip` for closing a dispute about a clip of their own stream, even a closed one. They may still open and read it.

### Expiry
- Expiry runs in the background. Until a segment has been deleted, it can still be played, it counts against the quota, and a new mark saves it. Changing `RETENTION` only affects later uploads.
- Unmarked footage is deleted oldest first, at up to 1,000 segments a second across all hosts.
- Each upload also deletes at least as many bytes of its own host's overdue unmarked footage as it adds, if the host's 25 oldest overdue segments have that much. So that footage makes room in the quota at once. Segments from before `received_at` was recorded only go in the background.
- Footage that's freed by the end of a hold, by a withdrawal or a correction with no hold, or by a closed dispute goes at up to 250 segments a second across all hosts. Each encoder of each stream takes turns of 25 at most. What's freed while that encoder's footage is already being deleted waits for that to finish.
- Both kinds go more slowly if the disk is slow, the segments are very large, or dozens of holds overlap them. Under 2,000 holds, that's down to some tens of segments a second, and one for each upload.

### Limits
- An upload past `HOST_QUOTA` gets 403 `over_quota`. Kept and held footage counts, and is never deleted to make room.
- When the disk or memory is nearly full, uploads and marks get 507. So does a restore or a correction, though a small one may get through if it's only memory that's short. Withdrawals, opening and closing disputes and the deletion of footage go on for as long as the store's reserve lasts.
- The end of a hold uses none of the disk's reserve. With under about 4 MiB free, its footage may start to go a minute or so late.
- After a crash or a failed sync on a full disk, the restarted store saves nothing until it has room to copy its journal.
- A segment has up to 64 MiB. A stream has up to 100,000 stored segments from each encoder, and 2,000 clips, live and held together. A host may have 100,000 streams and 10 million segments.
- A stream's 2,000 held corrections are counted apart from its clips. Those that only a dispute still keeps don't count, since the refusal would tell the host of the dispute.
- Times are under 2^53, and a clip may be any length. A title or a product has up to 200 characters, and a reason or an outcome 2,000. A list's `limit` is from 1 to 200, and 50 by default.
