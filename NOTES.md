# Notes

## Open questions
- May uploads ignore `Idempotency-Key`? Rule 21 is taken to say that they must, since a stored reply would vouch for video that has since been damaged or deleted. So a repeat under one key gets 200 and not the first 201, and a key may be reused for another segment.
- Should corrections that only a dispute still keeps count toward the 2,000? Rule 8 is taken to say no, since the refusal would tell the host of the dispute. So disputes that stay open for many times `HOLD` can gather 2,000 more in a stream each time, and footage under them then expires more slowly.

## Rules that must always hold
1. A playlist never repeats a moment.
2. A playlist states every gap exactly: each moment of the clip is either played or in a stated gap, and never both.
3. A playlist shows as much of the pitch as any could, and among those that show as much it switches encoder least.
4. A segment is never lost or changed while a live clip, a held clip or an open dispute needs it.
5. Footage that nothing needs expires, but never early, and shoppers can't fetch footage that no live clip touches.
6. A disputed clip plays for support as it did when the dispute was opened, or at its withdrawal if it was held then, whatever its host does later. An open dispute lists exactly the footage that its clip had then, and support can fetch all of it.
7. Only a stream's own encoders add to it, only its host marks it, only that host or support withdraws a clip, and only support opens or closes a dispute. A write is refused if its caller has lost the role for it meanwhile.
8. No reply tells a shopper or a host of a dispute, apart from the footage that it keeps. None tells a shopper or another host of unmarked footage.
9. No segment that's longer than 60,000 ms is accepted. Longer ones that an older build stored stay, and play.
10. Nobody closes a dispute about their own clip.
11. Deleting footage doesn't hold up a live upload, and expiry doesn't fall behind a host's uploads for good.
12. Footage that shoppers could fetch stays stored for the whole hold after they lose it, and support can find and dispute it, whatever its host does, whether by a withdrawal or a correction. Only a restore ends a hold early, and nothing changes its `held_until`.
13. A held clip shows shoppers nothing, and tells its host nothing of a dispute. It neither shows nor keeps uploads from after its withdrawal.
14. From `held_until` on, a clip is in no list, blocks nothing and gets 404 everywhere. Its footage that nothing else needs then expires, without holding up live uploads.
15. A host restores only what they withdrew. Support restores only what was taken down, and never in a stream of their own.
16. A takedown blocks the moments of its clip that come before the latest end in its `footage`, and none if it has no footage. While it's held, its host can't restore it, mark or restore a clip that has a blocked moment in that stream, or add one to a clip by a correction. A takedown by an older build blocks its whole clip.
17. A corrected clip keeps its id, plays just what a new mark of its times would, and keeps that footage for as long as it needs it.
18. Nobody but its host changes a clip's times, and nothing changes its stream or its product.
19. An open dispute keeps and lists all the footage that its clip and that clip's held corrections had when it was opened. Those holds still end on time.
20. The end of one host's holds never stops support from opening a dispute, or another host's footage from being freed.
21. When an upload gets 200 or 201, its bytes can then be fetched, and no resend ever gives a segment other bytes than it first had.

## Other rules
- Between playlists that tie on coverage and switches, the one with the least time on the spare is chosen. Only time inside the clip counts as coverage.
- A playlist may change encoder where the two share no boundary, but only across a gap that it states. That counts as a switch.
- Players fetch whole segments, so a plain `Range` header is ignored.
- A clip is live until it's withdrawn, and doesn't expire with age.
- A mark gets no margin. A clip keeps the whole of each segment that overlaps it, and a host who wants a lead-in marks one.
- A clip's playlist is built on each request, so a late segment can fill a gap or change the encoder. Links from an earlier playlist go on working, for as long as the clip overlaps their segments.
- A clip or a dispute keeps both encoders' segments, even those that aren't being played.
- A clip may be marked before its footage arrives, and may overlap other clips. Footage that has already expired shows as a gap.
- A corrected clip keeps its place in the lists, and its open disputes stay as they are. Sending the times that it already has changes nothing.
- A correction is held only if a stored segment of either encoder overlaps the old times and not the new. Rules 12 to 14 then treat the old times as a clip that was withdrawn at that moment. Correcting the clip back doesn't end that hold.
- A clip that already has moments which a takedown blocks may keep or trim them in a correction.
- A product is any text, compared exactly. It isn't checked against a catalog.
- A segment that repeats one of its encoder's, with the same times and bytes, gets 200 and is stored once. Any other overlap with that encoder's footage gets 409 `overlap`, and an empty segment gets 400. One that's too long gets 400 `too_long`, even if it overlaps or repeats another.
- Expiry runs in the background. Until a segment has been deleted, it can still be played, and a new mark saves it. Changing `RETENTION` only affects later uploads.
- Footage that the end of a hold, a withdrawal or a correction with no hold, or a closed dispute frees is deleted in turns, at most ten a second across all hosts. A turn takes 25 segments at most, from one encoder of one stream, so up to 250 go in a second. What's freed while that encoder's footage is already being deleted waits for that to finish. It counts against the quota until then.
- Unmarked footage is deleted in turns too, oldest first, at up to 1,000 segments a second across all hosts. After downtime, a day of one stream takes about a minute. Both kinds go more slowly if the disk is slow or the segments are very large.
- Each upload also deletes at least as many bytes of its own host's overdue unmarked footage as it adds, if the host's 25 oldest overdue segments have that much. So that footage makes room in the quota at once. Segments from before `received_at` was recorded only go in turns.
- Footage that dozens of held clips overlap may go more slowly in both ways. With 2,000 of them, that's down to some tens of segments a second, and one for each upload.
- A disputed clip can be withdrawn. Shoppers then lose it, and the dispute keeps its footage. Its host may infer the dispute from footage that outlasts its time: they can still play that or mark it again, it still refuses an overlapping upload, and it still counts against their quota.
- Changing `HOLD` only affects later corrections and withdrawals, including that of a restored clip. With `HOLD=0`, a host who withdraws or cuts an old clip before any dispute is opened destroys that footage, and a takedown blocks nothing. Clips that were withdrawn before there were holds stay gone.
- A dispute keeps every segment that overlaps its clip, even later uploads that it doesn't show, since a late one may be the only record of a gap. The owner has settled this, and accepts that its host may infer the dispute from that footage. Of its clip's held corrections, it keeps only the footage that they had.
- A dispute doesn't stop a restore, and a restore doesn't change a dispute.
- A clip is taken down if whoever withdrew it was support at the time, even its own former host. Clips that overlap it stay live, and support may restore one takedown while another that overlaps it is held.
- A clip may have several disputes. A closed one stays on record, without a playlist or footage, and can't be reopened.
- A former host who's now support gets 403 `own_clip` for closing a dispute about a clip of their own stream, even a closed one. They may still open and read it.
- A member has one role, and a new one's is `member`, which allows nothing more than a shopper can do. Support can't host, and an admin only gives roles. An admin can't change an admin's role, even their own. A read is judged by the role that its caller had when it began.
- While a stream's owner isn't a host, its keys are refused. Its clips stay live until support withdraws them.
- Streams and accounts are never deleted, and a key works until it's replaced or revoked.
- An upload past `HOST_QUOTA` gets 403 `over_quota`. Kept and held footage counts and is never deleted to make room, and a repeat of a stored segment doesn't count.
- When the disk or memory is nearly full, uploads and marks get 507. So does a restore or a correction, though a small one may get through if it's only memory that's short. Withdrawals, opening and closing disputes and the deletion of footage go on for as long as the store's reserve lasts, and the end of a hold uses none of the disk's. With under about 4 MiB free, its footage may start to go a minute or so late. After a crash or a failed sync on a full disk, the restarted store saves nothing until it has room to copy its journal.
- Limits: 64 MiB and 60,000 ms in a segment, 100,000 stored segments for each encoder of a stream, and 2,000 clips in a stream, live and held together. Its held corrections are counted apart, up to 2,000. A host may have 100,000 streams and 10 million segments. Times are under 2^53, and a clip may be any length. A title or a product has up to 200 characters, and a reason or an outcome 2,000.
