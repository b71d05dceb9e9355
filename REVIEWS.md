# Reviews

## 2027-01-08, at 44b9726
One bug, about speed. I found no lost footage, wrong playlist, panic or access to another's data.

### What I tried
All of it was on the built server, over HTTP, on four cores.
- About 7,800 random uploads, marks, corrections, withdrawals, restores and disputes in 150 streams, some at the end of the timeline. I compared them with a separate model and a search of every playlist, through `kill -9`, expiry and the end of the holds.
- Uploads, corrections, withdrawals and restores racing with expiry, with six kills. All 4,725 segments that a clip had shown came back.
- Odd products, numbers, cursors and settings, repeats with and without an idempotency key, equal bytes in different segments, uploads that are cut short or take a minute, 64 MiB and one byte more, and a full quota behind another host's backlog.
- 256 shoppers at once on a day-long clip, and 2,500 stalled downloads. Neither held up an upload for more than 0.22 s.
- Not tried: a full disk, or a clock that's set back.

### Bug: when a long clip's corrections stop being held, the server works for minutes to free nothing, and other hosts' footage waits
**Input.** Set `RETENTION=1s` and `HOLD=20s`.
1. Ann marks 0–86400000, and each of her encoders sends that day in 21,600 segments of 4,000 ms. Bo marks 0–3600000 in his own stream, and each of his sends 900 such segments. Wait 3 s.
2. Ann corrects her clip to 4000–86400000 and back to 0–86400000. She does that 100 times, or in a second run 2,000, which is the limit and takes her 2 s.
3. Bo withdraws his clip. Wait 20 s, for all the holds to end.

**Right answer.** Ann's live clip still needs all of her footage, so her holds should end in seconds. Bo's 1,800 segments are the only ones to delete, and NOTES.md says that long clips go at about 250 segments a second. Its exception for crowds of holds is for footage that they overlap, which his isn't. Without step 2, such a clip of Bo's went in 8 s.

**What it did.** It deleted none of Ann's segments, and meanwhile:

| Corrections held | Bo's footage went in | The server was busy for | CPU time | Written |
|-|-|-|-|-|
| 100 | 13 s | 133 s | 111 s | 76 MB |
| 2,000 | 109 s, or 16 segments a second | over 300 s, when I stopped it | 270 s by then | 175 MB by then |

At the first run's pace, the second would last about 45 minutes. Bo's footage counts against his quota while it waits. Live uploads weren't slowed. It takes a very long clip and many corrections, but any host may make those.

### For the owner to decide
I saw each of these. They follow the rules as written, but could hurt a user. The worst is first.
1. **Should a takedown block segments, and not just moments?** The main sends 0–60000, and support takes down a clip of 10000–50000. The host marks 0–1 and gets 201. That clip's link gives any shopper the whole segment, with all of the taken-down pitch. Only the player's trimming hides it.
2. **Should a dispute cover a clip's earlier times, or at least point to them?** The main sends a promise at 0–4000 and something harmless at 4000–8000. The host corrects the clip from the first to the second. Support disputes the clip by the id in the shopper's link, and sees only the harmless segment, with no sign of a correction. Unless they think to search `GET /withdrawn` and dispute that hold too, the promise is deleted after `HOLD`, while the dispute is open. If they do, that dispute names only the hold's id, so once the hold is over nothing ties it to the shopper's link.
3. **Should support be able to take down a held clip?** If the host withdraws it first, support's `DELETE` gets 404, and the host can then restore it (200). Or the host corrects it from 0–4000 to 9000–9001, support takes that down (204), and the host marks 0–4000 again (201).
4. **Should a resend mend a damaged file?** I changed, cut short and removed a segment's file while the server was down. Each time its link got 503, so no wrong bytes were sent. But the playlist still offered it and stated no gap, and the encoder's resend of the same segment got 200 while the link still got 503.
5. **Should shoppers keep the footage that they first saw?** Only the spare caught a pitch, and the host later sends other bytes for that time through the main. Shoppers then get those under the same clip. Support can still find both in a dispute's `footage`.
6. **Should a trim inside a segment leave a record?** Correcting 0–60000 to 0–1 over one segment of 0–60000 holds nothing. The bytes stay, but nothing tells support that shoppers were once shown the whole minute.
7. **Should setting a generous mark's real end hold the rest?** A clip is marked 0–3600000, ten segments of 4,000 ms arrive, and it's corrected to 0–8000. The other eight outlast `RETENTION`. So the ticket's ordinary way of marking can keep much of a show for 30 days, against the host's quota. This is the cost of the first open question in NOTES.md.
