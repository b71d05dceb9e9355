# Notes

## Open questions
- **May a playlist change encoder where the two share no boundary?** Here it may, but only across a gap that it states. Otherwise a main encoder that died for good, beside a spare that's out of step, would lose the rest of the pitch. Such a change counts as a switch.
- **How long is a clip live?** Until it's withdrawn. Clips don't expire with age.
- **Should support be able to dispute a clip that was just withdrawn?** Here they can't, so a host who withdraws an old clip before any dispute is opened destroys its footage.
- **Does "the stretches around product pitches" ask for a margin?** None is added. A clip keeps the whole of each segment that overlaps its mark, and a host who wants a lead-in marks one.

## Rules that must always hold
1. A playlist never repeats a moment.
2. A playlist states every gap exactly: each moment of the clip is either played or in a stated gap, and never both.
3. A playlist shows as much of the pitch as any could, and among those that show as much it switches encoder least.
4. A segment is never lost or changed while a live clip or an open dispute needs it.
5. Footage that nothing needs expires, but never early, and shoppers can't fetch footage that no live clip touches.
6. A disputed clip plays for support as it did when the dispute was opened, whatever its host does later.
7. Only a stream's own encoders add to it, only its host marks it, and only support opens or closes a dispute.
