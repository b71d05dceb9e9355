# Livestream Product Clip Store

This HTTP service lets a shopping platform replay what a livestream's host said about each product. A main and a spare encoder upload each stream in short segments of video, and the host marks each product's pitch as a *clip*. The service builds a playlist for the clip, and crosses between the encoders where one has a gap. It keeps the clips' video after the rest of the stream has expired.

Shoppers play clips, and support staff preserve one by opening a *dispute*. A host can correct a clip's times or withdraw it, and support can take it down. The video that shoppers lose then is *held* for a time, so that support can still find and dispute it.

## Running it
Build the server, and start it with a first admin:

    stet build
    ADMIN_NAME=admin ADMIN_PASSWORD='a long password' tmp/main

It takes these settings from its environment:

| Setting | Default | What it is |
|-|-|-|
| `HOST`, `PORT` | 127.0.0.1, 8080 | Where it listens |
| `DATA` | data | The folder for its rows and video |
| `ADMIN_NAME`, `ADMIN_PASSWORD` | | The first admin, who appoints hosts and support |
| `RETENTION` | 72h | How long a segment lasts from its arrival, if nothing needs it |
| `HOLD` | 30d | How long a clip is held from its withdrawal, or its earlier times from a correction. `0` holds nothing |
| `HOST_QUOTA` | 1TiB | How much video each host may store, up to 64PiB |

In another shell, appoint a host, upload from both encoders, mark a pitch and play it:

    url=127.0.0.1:8080
    field() { python3 -c "import json, sys; print(json.load(sys.stdin)['$1'])"; }
    as() { token=$1; path=$2; shift 2; curl -s -H "Authorization: Bearer $token" "$url$path" "$@"; }

    admin=$(curl -s $url/login --json '{"name":"admin","password":"a long password"}' | field token)
    joined=$(curl -s $url/join --json '{"name":"ann","password":"another password"}')
    ann=$(echo "$joined" | field token)
    as $admin /members/$(echo "$joined" | field id)/role -X PUT --json '{"role":"host"}'

    stream=$(as $ann /streams --json '{"title":"双十一专场"}' | field id)
    main=$(as $ann /streams/$stream/encoders/main/key -X POST | field key)
    spare=$(as $ann /streams/$stream/encoders/spare/key -X POST | field key)
    as $main '/segments?start_ms=0&end_ms=4000' --data-binary 'first'
    as $spare '/segments?start_ms=4000&end_ms=7000' --data-binary 'second'

    clip=$(as $ann /streams/$stream/clips --json '{"product":"tea","start_ms":1000,"end_ms":8000}' | field id)
    curl -s $url/clips/$clip

The reply has the `clip`, and this `playlist`. Segments can't be cut, so the first and last may reach outside the clip, and a player trims them.

    {"covered_ms": 6000, "switches": 1,
     "segments": [{"encoder": "main", "start_ms": 0, "end_ms": 4000, "url": "/clips/…/segments/…"},
                  {"encoder": "spare", "start_ms": 4000, "end_ms": 7000, "url": "/clips/…/segments/…"}],
     "gaps": [{"start_ms": 7000, "end_ms": 8000}]}

## Routes
Times are milliseconds on a timeline that a stream's encoders and host share, and a stretch includes its start but not its end. A list is `{items, next}`, newest first, and takes `limit` and `from`, which is the last page's `next`. An error is `{error, message}`.

| Who | Route | What it does |
|-|-|-|
| Anyone | `GET /clips?product=` | Lists a product's live clips |
| | `GET /clips/:id` | A clip and its playlist |
| | `GET /clips/:id/segments/:segment` | A segment's bytes |
| | `POST /join`, `POST /login` `{name, password}` | Returns `id` and `token`. `POST /logout` ends the session |
| | `GET /healthz` | Says that the server is up |
| Admin | `PUT /members/:id/role` `{role}` | Sets `member`, `host`, `support` or `admin` |
| Host | `POST /streams` `{title}`, `GET /streams` | Starts a stream, or lists their own |
| | `POST`, `DELETE /streams/:id/encoders/:encoder/key` | Issues or revokes the key of `main` or `spare`. A new key replaces the old |
| | `POST /streams/:id/clips` `{product, start_ms, end_ms}` | Marks a pitch. One that has a moment which a takedown blocks gets 409 `taken_down` |
| | `PUT /clips/:id/times` `{start_ms, end_ms}` | Corrects a live clip's times, and keeps its id. Adding a moment which a takedown blocks gets 409 `taken_down` |
| Encoder | `POST /segments?start_ms=&end_ms=` | Stores the body as a segment, or mends one that it repeats. One that's longer than 60,000 ms gets 400 `too_long` |
| Its host, or support | `GET /streams/:id`, `GET /streams/:id/clips` | A stream, and its live clips |
| | `GET /streams/:id/playlist?start_ms=&end_ms=` | The playlist for any stretch |
| | `GET /streams/:id/segments/:segment` | Any segment's bytes |
| | `DELETE /clips/:id` | Withdraws a clip, which is then held. If support does it, that's a takedown |
| | `GET /streams/:id/withdrawn` | Lists a stream's held clips, latest withdrawal first |
| | `GET /withdrawn/:id` | A held clip, with its `playlist` and `footage` as they were at its withdrawal |
| | `POST /clips/:id/restore` | Makes a held clip live again. A host restores what they withdrew, unless a mark of it would get `taken_down`. Support restores a takedown, unless it's in their own stream |
| Support | `POST /clips/:id/disputes` `{reason}` | Opens a dispute about a live or held clip |
| | `GET /withdrawn?product=` | Lists a product's held clips, latest withdrawal first |
| | `GET /disputes?status=` | Lists the `open` disputes, or the `closed` |
| | `GET /disputes/:id` | A dispute, with its clip's `playlist` and `footage` as they were when it was opened, or at its withdrawal if it was held, and its `earlier_footage` |
| | `POST /disputes/:id/close` `{outcome}` | Closes it, unless it's about a clip of their own stream |

### Holds and corrections
A held clip is `{clip, withdrawn_at, held_until, taken_down}`. From `held_until` on, it's in no list and gets 404. Until then, a takedown blocks the moments of its clip that come before the latest end in its `footage`, and none if it has no footage.

A correction holds the clip's earlier times only if it cuts a stored segment of either encoder wholly out of the clip. They're listed, played and disputed as a held clip with an id of its own, whose extra field `corrected_clip` is the id of the clip that was corrected. Its host gets 409 `corrected` for restoring one, and corrects the clip again instead. While a stream holds 2,000 of them, a correction that would add another gets 409 `conflict`.

### Footage and disputes
A clip's *footage* is every stored segment of either encoder that overlaps it, played or not. A dispute or a held clip lists its `footage` by `start_ms`, with the main's first on a tie. An item is `{encoder, start_ms, end_ms, received_at, url}`. `received_at` is when it was first stored, so a late upload stands out. It's null for a segment that was stored by a build from before this field.

A dispute also keeps the footage of each correction of its clip that was held when it was opened, though those holds end on time. `earlier_footage` lists those segments that aren't in `footage`, once each, in the same form and order. A dispute about a held correction has the corrected clip's id as its `corrected_clip`, which is otherwise null. A dispute from a build before these fields has an empty list and null. Once a dispute is closed, `playlist`, `footage` and `earlier_footage` are null.

### Resends and damaged video
An encoder may resend a segment with the same times and bytes. That gets 200, or an error if it can't be stored. The segment keeps its id, its `received_at`, its expiry and its place in holds and disputes, and counts once against the quota. Uploads ignore `Idempotency-Key`, since a stored reply could vouch for video that has since been lost.

If a segment's video is changed, cut short or removed on disk, its link gets 503 until a resend mends it. Playlists don't look for damage, so they still offer it and state no gap.

## Known limits
- Support can't take down a held clip, so a host who withdraws it first can restore it.
- One host's marks can fill the memory, and their withdrawals can use up the reserve that the store keeps for when it's nearly full. Everyone's logins and disputes may then get 507.
- Holds and expiry trust the machine's clock, so a wrong clock can delete held or unmarked footage early.
- No route changes a password or ends another's session.
- One stream's thousands of holds can delay the expiry of other hosts' unmarked footage by minutes. Disputes that stay open for many times `HOLD` can gather 2,000 more corrections in a stream each time.
- Correcting a generous mark to its real end holds the rest of its stored footage, which counts against the host's quota.

NOTES.md has the finer rules, and the limits on sizes and counts.

## What's proved
`stet prove --thorough` checks the proofs. Three limits apply to all of them:
- The proofs assume that the store library works as it says, and that the data began as a new store and was only changed under these rules.
- They're about the records of segments, and not the video files. That a segment's bytes come back is only tested.
- They mostly say what can't happen. That an allowed request succeeds, saves what was sent and gets the reply that was built for it is only tested.

### Playlists
These hold for a live or held clip, an open dispute or any stretch of a stream.
- A playlist is made of that stream's stored segments, with their own times and ids. It's in order, and never repeats a moment.
- Its gaps are exactly the moments that it doesn't play, and each is stated once, whole. `covered_ms` and `switches` are right.
- No other playlist covers more, or covers as much with fewer switches. A dispute or a held clip chooses only from the footage that it started with.
- Building one for a live clip or a dispute is refused only if that clip or dispute doesn't exist.

### Segments
- A stored segment is never changed, except that its file may be replaced by one with the same SHA-256. It's never deleted before its time is up, while a live clip or an open dispute overlaps it, or while it's a held clip's footage or an open dispute's earlier footage.
- A segment that was spared when its time ran out is never forgotten: it's still needed, or it or its ended hold is queued to be looked at again. That it's then deleted is only tested.
- One encoder's segments in a stream never overlap, and no new one is longer than 60,000 ms.
- The lookup for a shopper's download finds a segment exactly when the live clip in the link overlaps it. They get the whole segment, even the part that's outside the clip.

### Holds
- A hold starts with all the footage that its clip had just before the withdrawal or the correction. None is added, changed or lost until `held_until`, unless the clip is restored, and the hold's `footage` lists just that.
- Only a restore changes a hold, and a withdrawn clip isn't live while it's held.
- Saving a correction gives the clip its new times under the same id. Every segment that the clip loses is then held, unless the hold's length is zero.
- That a withdrawal starts a hold at all, and that either kind of hold lasts for `HOLD`, is only tested.
- A clip is restored only before `held_until`, and as it was. Nobody restores the times from before a correction.
- A new takedown blocks just the moments of its clip that come before the latest end in its footage. While it's held, the host can't mark or restore a clip that has one of those in that stream, or add one by a correction. This blocks times, and not video: a clip that overlaps another part of the same segment still gives shoppers all of it.

### Disputes
- A dispute starts with all the footage that its live clip has then, or all of a held clip's, before `held_until`. None is added, changed or lost while it's open, and its `footage` lists just that.
- It also starts with just those corrections of its clip that are held then. None of their footage is added, changed or lost while it's open, and `earlier_footage` lists all of it that isn't in `footage`. That later corrections are left out is only tested.
- A dispute is never removed or altered, except to be closed once.

### Who may change what
These trust sign-in for who is calling, and the code's own lookup of a stream's host. Who may read what is only tested, apart from shoppers' downloads.
- Only a stream's host marks a clip or changes its times, and nothing changes a clip's stream or product. Only that host or support withdraws it.
- Only the host restores a clip that they withdrew. Only support restores a takedown, and not in a stream of their own.
- Only support opens or closes a dispute, and in their own name. Nobody closes one about a clip of their own stream.
- Someone who's been given another role can do none of these under the old one, even in a request that was already under way.

## What's only tested or checked
`stet test --thorough --scripts` runs the tests.

### Checked on every change
The server checks these rules as it runs, but they aren't proved.
- Only a stream's host changes its keys, and only its encoders add to it.
- A stream is never changed.
- The counts of streams, segments, clips and held corrections stay within their limits.
- A new or a live clip has no hold, and a correction's hold doesn't have a clip's id. The proofs about holds rest on this.

### Tested against a model
src/model.tests compares the server with plain lists. It generates uploads, damage, resends, marks, corrections, withdrawals, restores, disputes, expiry and restarts.
- Uploads, marks and corrections are saved with the times that were sent.
- A segment's bytes come back whenever its upload is acknowledged.
- Each route sends the playlist that was built for it, and a dispute always picks the same way between playlists that tie.
- A withdrawal, or a correction that cuts footage, starts a hold of `HOLD`. Held clips are listed in order, and can be disputed and restored.
- A dispute or a held clip lists its footage and any earlier footage in order, once each and with its times of arrival. Support can fetch all of it.
- A dispute names its corrected clip.
- A segment's time is up after `RETENTION`, and unneeded footage then leaves the disk.
- On a full disk, the end of a hold frees the same footage, and saves nothing for the hold.

### Tested for privacy
src/privacy.tests plays each scene with and without a secret, and compares the replies, though not their timing.
- No reply tells a shopper or a host that a live or held clip is disputed. But a host can see that footage which only a dispute keeps outlasts its time.
- No reply tells a shopper or another host of unmarked footage.

### Tested by examples
- The main encoder wins a tie, and a corrected clip keeps its place in its product's list.
- Each route admits only the right callers, and `HOST_QUOTA` is enforced.
- The refusals `too_long`, `own_clip`, `taken_down` and `corrected` are given where they should be.
- A hold that's over is in no list and blocks nothing, even before its row is removed.
- Deleting footage doesn't hold up uploads, even after downtime, on a slow disk or in a stream with thousands of disputes or holds. Expiry keeps up with a host's uploads.
- Hundreds of holds that end together take hardly more work than the footage that they free. After 32,000 end on a full disk, support can open a dispute and another host's footage is freed.
- With the disk or memory nearly full, a clip can still be disputed and withdrawn, a dispute closed, a hold ended, and their footage freed. On a nearly full disk, a restore or a correction is refused.
- Uploads, resends, corrections, disputes and restores are also tried under races, crashes, power cuts and disk faults.

### Measured
The scripts in slow/ time the built server. These figures are from four cores.
- slow/largest_stream.stet uploads a stream of 200,000 tiny segments in one to three minutes, and the server takes about 350 MB. A correction takes 1 ms, and a playlist of the whole stream about 0.5 s. A dispute or a held clip with all of that footage takes 0.7 s, even as the earlier footage of 2,000 corrections. Deleting it takes about 14 minutes, since the server pauses to let uploads through.
- slow/downtime.stet lets 43,200 segments come due while the server is down. They go in about a minute, and the host's slowest upload meanwhile takes about 40 ms.
- slow/ended_corrections.stet lets 2,000 held corrections of a day-long clip end. Another host's 1,800 segments go in the usual 8 s. Measured by hand, all that takes about 1 s of CPU time.
- In another run by hand, 2,000 holds ended while the server was down. Their 4,000 segments went in about 17 s, and the slowest upload took 10 ms.
