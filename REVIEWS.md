# Reviews

## 2027-01-09, of commit 35576d9

One bug, which shows only when memory is nearly full. No plan or gap reason was wrong, and nothing
that's kept from a customer was shown to one.

### Bug: with memory nearly full, a faulty scene can't be withdrawn, but is still released

**Input.** Start an empty server with `STET_MEMORY=1G`, and make a mosaic of 512 by 512. Register `bad`
(2026-01-02), clear over all of it. Draft 930 editions for Ann, which is under half of the quota, and
takes about 70% of the memory. Then send `POST /mosaics/:id/scenes/bad/withdrawal` with
`{"reason":"striped","margin":0}`.

**The right answer** is 202, with `bad` withdrawn at once, even if its repairs have to wait. The spec gives
no reason to refuse a withdrawal, and the route's own comment says that a faulty scene has to be stopped
when the store is full.

**What it did.** It answered 503 `unavailable`, "it can't be done now", with `Retry-After: 1`, and withdrew
nothing. It did the same a minute later, and after a restart. The log says "too many jobs are waiting in
repairs", though there were none, so this isn't a busy spell that passes. Meanwhile a new draft with `bad`
got 201, its release got 200, and Ann read it with `withdrawn_scenes` empty. The withdrawal went through
after a restart with `STET_MEMORY=2G`.

With memory that full, a scene in 100 editions of another mosaic, of 1 by 1, could be withdrawn, and one
in 101 couldn't. With 880 large editions in place of 930, one in 300 could.

### For the owner to decide

README.md or NOTES.md allows each of these. I saw each, and each could hurt a user.

1. **Should repairs use up a mosaic's 2,000 editions?** Release 1,000 editions with one scene, and withdraw
   it. Their repairs fill the quota, and neither a release nor a repair can be removed. Every new draft then
   gets 409 `over_quota`, for good, while customers are told that a gap is `available`, and so to ask for one.
2. **Should the pins under `dates` always be usable as they are?** On a mosaic of 4 by 1, release `june` (x 0)
   with dates that leave out `dec` (x 0 to 3), and withdraw `june` with margin 0. The repair's `dates` is one
   pin of `dec` at x 0 to 3, which gets 409 `outside_repair`, so the editor has to cut out the part that fills
   the hole. And on a full mosaic with speckled cloud, `dates` had 102,057 pins in 6.5 MB, which got 413.
3. **Should a second withdrawal get its whole margin?** Release `p` at x 0 and `old` at x 1 to 4, and withdraw
   `p` with margin 0, so that the repair takes `q` at x 0. Register `new` over all five cells, and withdraw `q`
   with margin 4. Only x 0 becomes `new`, and nothing tells the analyst that the margin was cut to 0.
4. **May a customer work out a bar?** This is already open in NOTES.md. Ann has one edition with scene `h`,
   and one that bars it. The second calls that cell `unavailable`, though `h` isn't flagged in the first.

I also saw that a mosaic with 76 whole-grid scenes has no room to replace a withdrawn one, which the owner
has already settled.

### What I tried

All of it was through the built server.

- 800 random histories of scenes, scopes, pins, drafts, releases and withdrawals, with 2,200 repairs, against a
  model written for the review. It checked cells, margins, small patches, ties, both gap reports and who may
  read them.
- Odd names, dates from year 0 to 9999, time zones, a period that ends between two reads, nulls, unknown and
  repeated fields, bad cursors, and a customer calling staff routes.
- Six callers drafting, releasing, discarding and withdrawing at once, with 18 kills. Every affected edition was
  repaired, and no release changed. One `Idempotency-Key`, sent eight times at once, made one draft.
- Data from before scopes, opened just after a withdrawal and a kill; a second server on the same data; data
  through a link; and a journal cut short. After a clean stop, one that lacked writes was refused. After a kill,
  one that I cut by 600 bytes lost its last writes, with a line in the log, as the store can't tell that from a
  crash.
- Full mosaics of 76 and of 5,000 scenes, whose drafts took 1 to 7 s, or up to about 40 s with 40 at once. On a
  smaller grid, 2,000 releases with 25,000 pins each were repaired in 37 s.

I didn't try a clock that's set back, or a full disk.
