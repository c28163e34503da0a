# Reviews

## 2027-01-09, a second look, of commit e064a0c

Two bugs, one of them small. The code hasn't changed since the review below, so its bug and its questions
are still open.

### Bug: whoever is made an admin stays one for good

**Input.** Dan joins, and `root` sends `PUT /members/:id/role` for him with `{"role":"admin"}`. Then Dan
leaves, or it turns out to be the wrong id, so `root` sends the same request with `{"role":"customer"}`.

**The right answer** is 204, with Dan a customer, or else some other way for whoever runs the service to
shut him out. README.md gives admins this route with no exception, and it does demote an editor. An admin
sees every exclusive scene, and can withdraw any scene, which can't be undone.

**What it did.** It answered 403 `outranked`, and did so for `analyst` and `editor` too. So it did when Dan
asked for himself, and when a new admin asked, after a restart with another `ADMIN_NAME`. No route removes
a member or changes a password. Dan went on to read another customer's exclusive scene, withdraw it, and
make someone else an admin.

### Small bug: when a patch is smoothed away, a tie doesn't go to the newer scene

**Input.** On a mosaic of 11 by 1, register these in order, and draft with the default settings:
`old` (2026-05-01, x 0 to 4), `new` (2026-05-29, x 4 to 10, cloudy at 9 and 10) and `speck` (2026-09-01, x 4).
`new` is 28 days newer than `old` and 28% cloudy, so they cost the same, and each has one edge with x 4.

**The right answer** is `new` at x 4, once `speck` is smoothed away. NOTES.md says that between scenes of
equal cost, the newer one is tried first, and then the one registered first.

**What it did.** It gave x 4 to `old`. It gives it to `new` if `new` is registered first, or if there's no
`speck`.

### For the owner to decide

**May a plan keep a seam that one takeover would heal at a lower cost?** It's settled that a plan needn't be
the cheapest, but README.md says that a scene takes over a stretch "wherever that lowers the total cost".
With `min_patch` 1, such a stretch was left in 3 of 120 random drafts of up to 100 by 100, all with
`seam_weight` 10,000. On 512 by 512 with 1,500 scenes, over 20 were left at 10,000, one of 400 cells, and some
at 1,000. I saw it now and then at 100, and never at the default of 20. The editor isn't told.

### What I tried

I looked where the review below didn't. The clock and the disk were simulated, in scenario tests that I
didn't commit, and the rest was through the built server. Nothing else went wrong.

- A clock set back ten days, with repairs waiting across a kill, and to before the scenes were taken.
- A full disk, and then a power failure. Writes got 507, even a withdrawal, and reads went on. Once there
  was room, the withdrawal went through and was repaired.
- Changes of role, an editor demoted during a draft, look-alike names, and a logout followed by a kill.
- Ids and names of 100 KB, times beyond year 9999, extreme revisions, paging one at a time, and one list's
  cursor or one customer's used in another's.
- A caller who hangs up during a draft, and SIGTERM during twelve drafts and a repair. Each retry with its
  `Idempotency-Key` left one draft.
- The largest replies (42 MB of reasons), extreme settings on a full mosaic (up to about 4 s), and a draft beside
  64 busy readers.
- 1,000 of 5,000 scenes withdrawn in a row under 200 releases, and three rounds of repairs of 2,000
  releases with 25,000 pins each.
- About 5,500 random drafts, searched for a takeover that would lower their cost.

## 2027-01-09, of commit 35576d9

One bug, which shows only when memory is nearly full. No plan or gap reason was wrong, and nothing
that's kept from a customer was shown to one.

### Bug: with memory nearly full, a faulty scene can't be withdrawn, but is still released

**Input.** Start an empty server with `STET_MEMORY=1G`, and make a mosaic of 512 by 512. Register `bad`
(2026-01-02), clear over all of it. Draft 930 editions for Ann, which is under half of the quota, and
takes about 70% of the memory. Then send `POST /mosaics/:id/scenes/bad/withdrawal` with
`{"reason":"striped","margin":0}`.

**The right answer** is 202, with `bad` withdrawn at once, even if its repairs have to wait. The spec gives
no reason to refuse a withdrawal, and the route's own comment says that a faulty scene has to be stopped
when the store is full.

**What it did.** It answered 503 `unavailable`, "it can't be done now", with `Retry-After: 1`, and withdrew
nothing. It did the same a minute later, and after a restart. The log says "too many jobs are waiting in
repairs", though there were none, so this isn't a busy spell that passes. Meanwhile a new draft with `bad`
got 201, its release got 200, and Ann read it with `withdrawn_scenes` empty. The withdrawal went through
after a restart with `STET_MEMORY=2G`.

With memory that full, a scene in 100 editions of another mosaic, of 1 by 1, could be withdrawn, and one
in 101 couldn't. With 880 large editions in place of 930, one in 300 could.

### For the owner to decide

README.md or NOTES.md allows each of these. I saw each, and each could hurt a user.

1. **Should repairs use up a mosaic's 2,000 editions?** Release 1,000 editions with one scene, and withdraw
   it. Their repairs fill the quota, and neither a release nor a repair can be removed. Every new draft then
   gets 409 `over_quota`, for good, while customers are told that a gap is `available`, and so to ask for one.
2. **Should the pins under `dates` always be usable as they are?** On a mosaic of 4 by 1, release `june` (x 0)
   with dates that leave out `dec` (x 0 to 3), and withdraw `june` with margin 0. The repair's `dates` is one
   pin of `dec` at x 0 to 3, which gets 409 `outside_repair`, so the editor has to cut out the part that fills
   the hole. And on a full mosaic with speckled cloud, `dates` had 102,057 pins in 6.5 MB, which got 413.
3. **Should a second withdrawal get its whole margin?** Release `p` at x 0 and `old` at x 1 to 4, and withdraw
   `p` with margin 0, so that the repair takes `q` at x 0. Register `new` over all five cells, and withdraw `q`
   with margin 4. Only x 0 becomes `new`, and nothing tells the analyst that the margin was cut to 0.
4. **May a customer work out a bar?** This is already open in NOTES.md. Ann has one edition with scene `h`,
   and one that bars it. The second calls that cell `unavailable`, though `h` isn't flagged in the first.

I also saw that a mosaic with 76 whole-grid scenes has no room to replace a withdrawn one, which the owner
has already settled.

### What I tried

All of it was through the built server.

- 800 random histories of scenes, scopes, pins, drafts, releases and withdrawals, with 2,200 repairs, against a
  model written for the review. It checked cells, margins, small patches, ties, both gap reports and who may
  read them.
- Odd names, dates from year 0 to 9999, time zones, a period that ends between two reads, nulls, unknown and
  repeated fields, bad cursors, and a customer calling staff routes.
- Six callers drafting, releasing, discarding and withdrawing at once, with 18 kills. Every affected edition was
  repaired, and no release changed. One `Idempotency-Key`, sent eight times at once, made one draft.
- Data from before scopes, opened just after a withdrawal and a kill; a second server on the same data; data
  through a link; and a journal cut short. After a clean stop, one that lacked writes was refused. After a kill,
  one that I cut by 600 bytes lost its last writes, with a line in the log, as the store can't tell that from a
  crash.
- Full mosaics of 76 and of 5,000 scenes, whose drafts took 1 to 7 s, or up to about 40 s with 40 at once. On a
  smaller grid, 2,000 releases with 25,000 pins each were repaired in 37 s.

I didn't try a clock that's set back, or a full disk.
