# Reviews

## 2027-01-08, at 44b9726
One bug, about speed. I found no lost footage, wrong playlist, panic or access to another's data.

### What I tried
All of it was on the built server, over HTTP, on four cores.
- About 7,800 random uploads, marks, corrections, withdrawals, restores and disputes in 150 streams, some at the end of the timeline. I compared them with a separate model and a search of every playlist, through `kill -9`, expiry and the end of the holds.
- Uploads, corrections, withdrawals and restores racing with expiry, with six kills. All 4,725 segments that a clip had shown came back.
- Odd products, numbers, cursors and settings, repeats with and without an idempotency key, equal bytes in different segments, uploads that are cut short or take a minute, 64 MiB and one byte more, and a full quota behind another host's backlog.
- 256 shoppers at once on a day-long clip, and 2,500 stalled downloads. Neither held up an upload for more than 0.22 s.
- Not tried: a full disk, or a clock that's set back.

### Bug: when a long clip's corrections stop being held, the server works for minutes to free nothing, and other hosts' footage waits
**Input.** Set `RETENTION=1s` and `HOLD=20s`.
1. Ann marks 0–86400000, and each of her encoders sends that day in 21,600 segments of 4,000 ms. Bo marks 0–3600000 in his own stream, and each of his sends 900 such segments. Wait 3 s.
2. Ann corrects her clip to 4000–86400000 and back to 0–86400000. She does that 100 times, or in a second run 2,000, which is the limit and takes her 2 s.
3. Bo withdraws his clip. Wait 20 s, for all the holds to end.

**Right answer.** Ann's live clip still needs all of her footage, so her holds should end in seconds. Bo's 1,800 segments are the only ones to delete, and NOTES.md says that long clips go at about 250 segments a second. Its exception for crowds of holds is for footage that they overlap, which his isn't. Without step 2, such a clip of Bo's went in 8 s.

**What it did.** It deleted none of Ann's segments, and meanwhile:

| Corrections held | Bo's footage went in | The server was busy for | CPU time | Written |
|-|-|-|-|-|
| 100 | 13 s | 133 s | 111 s | 76 MB |
| 2,000 | 109 s, or 16 segments a second | over 300 s, when I stopped it | 270 s by then | 175 MB by then |

At the first run's pace, the second would last about 45 minutes. Bo's footage counts against his quota while it waits. Live uploads weren't slowed. It takes a very long clip and many corrections, but any host may make those.

### For the owner to decide
I saw each of these. They follow the rules as written, but could hurt a user. The worst is first.
1. **Should a takedown block segments, and not just moments?** The main sends 0–60000, and support takes down a clip of 10000–50000. The host marks 0–1 and gets 201. That clip's link gives any shopper the whole segment, with all of the taken-down pitch. Only the player's trimming hides it.
2. **Should a dispute cover a clip's earlier times, or at least point to them?** The main sends a promise at 0–4000 and something harmless at 4000–8000. The host corrects the clip from the first to the second. Support disputes the clip by the id in the shopper's link, and sees only the harmless segment, with no sign of a correction. Unless they think to search `GET /withdrawn` and dispute that hold too, the promise is deleted after `HOLD`, while the dispute is open. If they do, that dispute names only the hold's id, so once the hold is over nothing ties it to the shopper's link.
3. **Should support be able to take down a held clip?** If the host withdraws it first, support's `DELETE` gets 404, and the host can then restore it (200). Or the host corrects it from 0–4000 to 9000–9001, support takes that down (204), and the host marks 0–4000 again (201).
4. **Should a resend mend a damaged file?** I changed, cut short and removed a segment's file while the server was down. Each time its link got 503, so no wrong bytes were sent. But the playlist still offered it and stated no gap, and the encoder's resend of the same segment got 200 while the link still got 503.
5. **Should shoppers keep the footage that they first saw?** Only the spare caught a pitch, and the host later sends other bytes for that time through the main. Shoppers then get those under the same clip. Support can still find both in a dispute's `footage`.
6. **Should a trim inside a segment leave a record?** Correcting 0–60000 to 0–1 over one segment of 0–60000 holds nothing. The bytes stay, but nothing tells support that shoppers were once shown the whole minute.
7. **Should setting a generous mark's real end hold the rest?** A clip is marked 0–3600000, ten segments of 4,000 ms arrive, and it's corrected to 0–8000. The other eight outlast `RETENTION`. So the ticket's ordinary way of marking can keep much of a show for 30 days, against the host's quota. This is the cost of the first open question in NOTES.md.

## 2027-01-08, second review, at 3584996
One bug, on a full disk. The code is the same as above, so I looked where that review didn't. I found no wrong playlist, panic or access to another's data.

### What I tried
All of it was on the built server, over HTTP. For the disk and the clock, I ran it under a tracer that shifted its time of day, reported a small disk, and failed any write that didn't fit. So no real disk was filled.
- A disk and a memory that are full, past the end of the store's reserve, and a clock that's set back or ahead, with restarts.
- Data from three older builds (3c51f0e, f4f36c7 and 3e9f979), each alone and all in turn, killed during a release. Clips and disputes played as before, and freed footage went. The two later builds refused to start on data that they'd have had to drop.
- The largest reply: a dispute and a held clip of 200,000 segments, all played, with a gap after each. Both came back, at 82 MB, and the dispute took 0.8 s.
- A second server on the same folder, and a journal that's damaged, cut short or missing. Each was refused or warned of, with one exception. A journal that I cut short after `kill -9` was taken for the crash's own end, and 15 segments dropped out of their clip with no warning. Their files stayed.
- Video that's missing or reached through a link, compressed, chunked and partial uploads, resumed and conditional downloads after a withdrawal, one list's cursor in another, products that differ by a NUL, and password guessing.

### Bug: on a disk that's full of video, the server uses up its reserve by itself, and then can't free the footage that would make room
**Input.** Use the default settings.
1. Day 0. Ann marks 0–3600000, and each of her encoders sends that hour in 900 segments of 4,000 ms. She corrects the clip to 4000–3600000 and back, 1,000 times.
2. Day 1. The disk has 40 MiB free. Bo marks 0–1000000 in his own stream, and uploads 500 kB segments inside it until he gets 507, which is after 75 of them. 4 MB is still free. He withdraws his clip.
3. Day 30. Ann's holds end. Send nothing for three minutes.
4. Day 33. Bo's hold has been over for two days.

**Right answer.** Nothing needs Bo's 37 MB, so it's deleted and uploads work again (rules 5 and 14). That's what happened with no corrections, and with 200. NOTES.md promises this only while the reserve lasts, but here no caller touched the reserve. The server spent it while it had nothing to delete, since Ann's live clip needs all of her footage.

**What it did.** Within a minute of step 3 the disk had no free space, and the log began to repeat "couldn't expire some footage: it can't be saved now: full". Support got 507 for opening a dispute and for logging in, while `/healthz` gave 200. At step 4 all of Bo's footage was still stored, and an upload got 507. A restart didn't help. Once I gave the disk 10 MiB more, his footage went within 20 s.

If something else takes the disk's last 3 MB before step 3, 200 corrections are enough. I saw that twice. The trigger is the same as in the first review's bug, so try this input after mending that one.

### For the owner to decide
I saw each of these too. They follow the rules as written, and the worst is first.
1. **Should one host be able to use up the reserve, and so stop disputes for everyone?** Withdrawals draw on it, and marks have no quota across a host's streams.
   - With `STET_MEMORY=128M`, a host filled the memory with 87,000 marks in 30 s, and then withdrew 14,000. Other hosts' uploads, support's logins and new disputes got 507 until those holds ended, which by default takes 30 days. In another run a restart cleared it.
   - On a disk that's full of video, 11,500 marks and 3,800 withdrawals did the same, and takedowns got 507 too. Unmarked footage still expired, which cleared it. But where the video was held, it outlasted its hold until I added space.
2. **Should footage outlast a wrong clock?** With the clock a year ahead for under 2 s, a held clip and unmarked footage were deleted for good. With `HOLD=10h` and the clock 50 hours behind, a clip was withdrawn, and it and its footage were gone as soon as the clock was put right. Live clips kept their footage, lists stayed in order, and a hold that had ended didn't come back. README.md doesn't say that holds depend on the machine's clock.
3. **Should a takedown of a generous mark block the rest of its hour?** A host marks 0–3600000 as a pitch begins, as the ticket suggests, and support takes it down after 4 s. Marking another product at 600000–604000 then gets 409 `taken_down`. The block lasts for `HOLD`, and unmarked footage only for `RETENTION`, so by default those later pitches expire first. Support can't narrow a takedown. They can only restore it, which publishes it again.
4. **How does someone recover from a stolen password or session?** No route changes a password or ends another's session. An admin can take the role away, but that also stops a host's encoders, and the old token worked again as soon as the role was given back. Streams can't be moved to a new account.
5. **Should one stream's crowd of holds delay other hosts' unmarked footage?** Ann had 3,900 holds over 5,000 overdue segments. Bo's 1,000 had none, but came due after hers, and none went for over 140 s. NOTES.md names this slowness only for the footage that the holds overlap. Uploads weren't slowed.
