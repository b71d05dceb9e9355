# Livestream Product Clip Store

An HTTP service that merges video segments from a main and a spare encoder, and keeps the stretches around product pitches after the rest of a stream expires. Hosts mark clips and correct their times, shoppers play them, and support preserves the disputed ones. A withdrawn clip is held for a time, so that it can still be found, disputed and restored.

## Running it

    stet build
    ADMIN_NAME=admin ADMIN_PASSWORD='a long password' tmp/main

| Setting | Default | What it is |
|-|-|-|
| `HOST`, `PORT` | 127.0.0.1, 8080 | Where it listens |
| `DATA` | data | The folder for its rows and video |
| `ADMIN_NAME`, `ADMIN_PASSWORD` | | The first admin, who appoints hosts and support |
| `RETENTION` | 72h | How long a segment lasts from its arrival, if nothing needs it |
| `HOLD` | 30d | How long a clip is held from its withdrawal, or its earlier times from a correction. `0` holds nothing |
| `HOST_QUOTA` | 1TiB | How much video each host may store, up to 64PiB |

In another shell, appoint a host, upload from both encoders, mark a pitch and play it:

    url=127.0.0.1:8080
    field() { python3 -c "import json, sys; print(json.load(sys.stdin)['$1'])"; }
    as() { token=$1; path=$2; shift 2; curl -s -H "Authorization: Bearer $token" "$url$path" "$@"; }

    admin=$(curl -s $url/login --json '{"name":"admin","password":"a long password"}' | field token)
    joined=$(curl -s $url/join --json '{"name":"ann","password":"another password"}')
    ann=$(echo "$joined" | field token)
    as $admin /members/$(echo "$joined" | field id)/role -X PUT --json '{"role":"host"}'

    stream=$(as $ann /streams --json '{"title":"双十一专场"}' | field id)
    main=$(as $ann /streams/$stream/encoders/main/key -X POST | field key)
    spare=$(as $ann /streams/$stream/encoders/spare/key -X POST | field key)
    as $main '/segments?start_ms=0&end_ms=4000' --data-binary 'first'
    as $spare '/segments?start_ms=4000&end_ms=7000' --data-binary 'second'

    clip=$(as $ann /streams/$stream/clips --json '{"product":"tea","start_ms":1000,"end_ms":8000}' | field id)
    curl -s $url/clips/$clip

The reply has the `clip`, and this `playlist`. Segments can't be cut, so the first and last may reach outside the clip, and a player trims them.

    {"covered_ms": 6000, "switches": 1,
     "segments": [{"encoder": "main", "start_ms": 0, "end_ms": 4000, "url": "/clips/…/segments/…"},
                  {"encoder": "spare", "start_ms": 4000, "end_ms": 7000, "url": "/clips/…/segments/…"}],
     "gaps": [{"start_ms": 7000, "end_ms": 8000}]}

## Routes
Times are milliseconds on a timeline that a stream's encoders and host share, and a stretch includes its start but not its end. A list is `{items, next}`, newest first, and takes `limit` and `from`, which is the last page's `next`. An error is `{error, message}`.

| Who | Route | What it does |
|-|-|-|
| Anyone | `GET /clips?product=` | Lists a product's live clips |
| | `GET /clips/:id` | A clip and its playlist |
| | `GET /clips/:id/segments/:segment` | A segment's bytes |
| | `POST /join`, `POST /login` `{name, password}` | Returns `id` and `token`. `POST /logout` ends the session |
| | `GET /healthz` | Says that the server is up |
| Admin | `PUT /members/:id/role` `{role}` | Sets `member`, `host`, `support` or `admin` |
| Host | `POST /streams` `{title}`, `GET /streams` | Starts a stream, or lists their own |
| | `POST`, `DELETE /streams/:id/encoders/:encoder/key` | Issues or revokes the key of `main` or `spare`. A new key replaces the old |
| | `POST /streams/:id/clips` `{product, start_ms, end_ms}` | Marks a pitch. One that has a moment which a takedown blocks gets 409 `taken_down` |
| | `PUT /clips/:id/times` `{start_ms, end_ms}` | Corrects a live clip's times, and keeps its id. Adding a moment which a takedown blocks gets 409 `taken_down` |
| Encoder | `POST /segments?start_ms=&end_ms=` | Stores the body as a segment, or mends one that it repeats. One that's longer than 60,000 ms gets 400 `too_long` |
| Its host, or support | `GET /streams/:id`, `GET /streams/:id/clips` | A stream, and its live clips |
| | `GET /streams/:id/playlist?start_ms=&end_ms=` | The playlist for any stretch |
| | `GET /streams/:id/segments/:segment` | Any segment's bytes |
| | `DELETE /clips/:id` | Withdraws a clip, which is then held. If support does it, that's a takedown |
| | `GET /streams/:id/withdrawn` | Lists a stream's held clips, latest withdrawal first |
| | `GET /withdrawn/:id` | A held clip, with its `playlist` and `footage` as they were at its withdrawal |
| | `POST /clips/:id/restore` | Makes a held clip live again. A host restores what they withdrew, unless a mark of it would get `taken_down`. Support restores a takedown, unless it's in their own stream |
| Support | `POST /clips/:id/disputes` `{reason}` | Opens a dispute about a live or held clip |
| | `GET /withdrawn?product=` | Lists a product's held clips, latest withdrawal first |
| | `GET /disputes?status=` | Lists the `open` disputes, or the `closed` |
| | `GET /disputes/:id` | A dispute, with its clip's `playlist` and `footage` as they were when it was opened, or at its withdrawal if it was held, and its `earlier_footage` |
| | `POST /disputes/:id/close` `{outcome}` | Closes it, unless it's about a clip of their own stream |

A held clip is `{clip, withdrawn_at, held_until, taken_down}`. From `held_until` on, it's in no list and gets 404. Until then, a takedown blocks the moments of its clip that come before the latest end in its `footage`, and none if it has no footage.

A correction that cuts a stored segment out of a clip holds the clip's earlier times. They're listed, played and disputed as a held clip with an id of its own, whose extra field `corrected_clip` is the id of the clip that was corrected. Its host gets 409 `corrected` for restoring one, and corrects the clip again instead. While a stream holds 2,000 of them, a correction that would add another gets 409 `conflict`.

A dispute's or a held clip's `footage` is every segment of either encoder that overlapped the clip, played or not, by `start_ms` and with the main's first on a tie. An item is `{encoder, start_ms, end_ms, received_at, url}`. `received_at` is when it was first stored, so a late upload stands out, and is null for one that a build from before this field stored.

A dispute also keeps the footage of each correction of its clip that was held when it was opened, though those holds end on time. `earlier_footage` lists those segments that aren't in `footage`, once each, in the same form and order. A dispute about a held correction has the corrected clip's id as its `corrected_clip`, which is otherwise null. A dispute from a build before these fields has an empty list and null. Once a dispute is closed, `playlist`, `footage` and `earlier_footage` are null.

If a segment's video is changed, cut short or removed on disk, its link gets 503. Playlists don't look for damage, so they still offer it and state no gap. Its encoder mends it by resending the same times and bytes, which gets 200, or an error if it can't be stored. The segment keeps its id, its `received_at`, its expiry and its place in holds and disputes, and counts once against the quota. Uploads ignore `Idempotency-Key`.

NOTES.md has the finer rules and the limits.

## What's proved
A clip's *footage* is every stored segment of either encoder that overlaps it. Three limits apply to all that follows:
- The proofs assume that the store library works as it says, and that the data began as a new store and was only changed under these rules.
- They're about the records of segments, and not the video files. That a segment's bytes come back is only tested.
- They mostly say what can't happen. That an allowed request succeeds, saves what was sent and gets the reply that was built for it is only tested.

**Playlists,** for a live or held clip, an open dispute or any stretch of a stream:
- A playlist is made of that stream's stored segments, with their own times and ids. It's in order, and never repeats a moment.
- Its gaps are exactly the moments that it doesn't play, and each is stated once, whole. `covered_ms` and `switches` are right.
- No other playlist covers more, or covers as much with fewer switches. A dispute or a held clip chooses only from the footage that it started with.
- Building one for a live clip or a dispute is refused only if that clip or dispute doesn't exist.

**Segments:**
- A stored segment is never changed, except that its file may be replaced by one with the same SHA-256. It's never deleted before its time is up, while a live clip or an open dispute overlaps it, or while it's a held clip's footage or an open dispute's earlier footage.
- A segment that was spared when its time ran out is never forgotten: it's still needed, or it or its ended hold is queued to be looked at again. That it's then deleted is only tested.
- One encoder's segments in a stream never overlap, and no new one is longer than 60,000 ms.
- The lookup for a shopper's download finds a segment exactly when the live clip in the link overlaps it. They get the whole segment, even the part that's outside the clip.

**Holds and corrections:**
- A hold starts with all the footage that its clip had just before the withdrawal or the correction. None is added, changed or lost until `held_until`, unless the clip is restored, and the hold's `footage` lists just that.
- Only a restore changes a hold, and a withdrawn clip isn't live while it's held.
- Saving a correction gives the clip its new times under the same id. Every segment that the clip loses is then held, unless the hold's length is zero.
- That a withdrawal starts a hold at all, and that either kind of hold lasts for `HOLD`, is only tested.
- A clip is restored only before `held_until`, and as it was. Nobody restores the times from before a correction.
- A new takedown blocks just the moments of its clip that come before the latest end in its footage. While it's held, the host can't mark or restore a clip that has one of those in that stream, or add one by a correction. This blocks times, and not video: a clip that overlaps another part of the same segment still gives shoppers all of it.

**Disputes:**
- A dispute starts with all the footage that its live clip has then, or all of a held clip's, before `held_until`. None is added, changed or lost while it's open, and its `footage` lists just that.
- It also starts with just those corrections of its clip that are held then. None of their footage is added, changed or lost while it's open, and `earlier_footage` lists all of it that isn't in `footage`. That later corrections are left out is only tested.
- A dispute is never removed or altered, except to be closed once.

**Who may change what.** These trust sign-in for who is calling, and the code's own lookup of a stream's host. Who may read what is only tested, apart from shoppers' downloads.
- Only a stream's host marks a clip or changes its times, and nothing changes a clip's stream or product. Only that host or support withdraws it.
- Only the host restores a clip that they withdrew. Only support restores a takedown, and not in a stream of their own.
- Only support opens or closes a dispute, and in their own name. Nobody closes one about a clip of their own stream.
- Someone who's been given another role can do none of these under the old one, even in a request that was already under way.

## What's only tested or checked
- **Checked on every change, and tested:** only a stream's host changes its keys, only its encoders add to it, a stream is never changed, and the limits on counts. The proofs about holds also rest on three checks, that a new or a live clip has no hold, and that a correction's hold doesn't have a clip's id.
- **Tested against plain lists** in src/model.tests, over generated uploads, damage and resends, marks, corrections, withdrawals, restores, disputes, expiry and restarts: that uploads, marks and corrections are saved with the times that were sent, that a segment's time is up after `RETENTION`, that a withdrawal, or a correction that cuts footage, starts a hold of `HOLD`, that held clips are listed in order and can be disputed and restored, that each route sends the playlist that was built for it, that the jobs do run and unneeded footage leaves the disk, that a segment's bytes come back whenever an upload is acknowledged, that a dispute names its corrected clip, that a dispute or a held clip lists its footage and any earlier footage in order, once each and with its times of arrival, that support can fetch all of it, and that a dispute picks the same way between playlists that tie. On a full disk, the end of a hold frees the same footage, and saves nothing for the hold.
- **Tested with and without the secret** in src/privacy.tests: no reply tells a shopper or a host that a live or held clip is disputed, and none tells a shopper or another host of unmarked footage. Timing isn't compared. A host can see that footage which only a dispute keeps outlasts its time (see NOTES.md).
- **Tested by examples:** that the main encoder wins a tie, who may call each route, `HOST_QUOTA`, and the replies `too_long`, `own_clip`, `taken_down` and `corrected`. A corrected clip keeps its place in its product's list. A hold that's over is in no list and blocks nothing, even before its row is removed. Deleting footage doesn't hold up uploads, even after downtime, on a slow disk or in a stream with thousands of disputes or holds, and expiry keeps up with a host's uploads. Hundreds of holds that end together take hardly more turns than the footage that they free. After 32,000 end on a full disk, support can open a dispute and another host's footage is freed. With the disk or memory nearly full, a clip can still be disputed and withdrawn, a dispute closed, a hold ended, and their footage freed. On a nearly full disk, a restore or a correction is refused. Uploads, resends, corrections, disputes and restores are also tested under races, crashes, power cuts and disk faults.
- **Measured** by slow/largest_stream.stet, on four cores: a stream of 200,000 tiny segments uploads in one to three minutes, has a clip corrected in 1 ms, gives a playlist of its whole length in about 0.5 s, or a dispute or a held clip with all of its footage in 0.7 s, even as the earlier footage of 2,000 corrections, and is deleted in about 14 minutes, since releases pause to let uploads through. The server takes about 350 MB meanwhile. By slow/downtime.stet, 43,200 segments that came due while the server was down go in about a minute, and the host's slowest upload meanwhile takes about 40 ms. By slow/ended_corrections.stet, when 2,000 held corrections of a day-long clip end, another host's 1,800 segments go in the usual 8 s. By hand, all that takes about 1 s of CPU time, and the 4,000 segments of 2,000 holds that ended while the server was down go in about 17 s, and the slowest upload takes 10 ms.
