# Notes

## Rules that must always hold
1. Every cell of my edition's region names one scene that covers it, is clear there and wasn't withdrawn
   when the edition was released, or else is marked as a gap. Every other cell is marked as outside,
   and no cell is two of these.
2. My exclusive scene never appears in another customer's edition before my period ends.
3. Repairing a withdrawal changes nothing outside the affected cells and the chosen margin.
4. A cell that I pinned gets the scene that I chose. If it can't, I'm told.
5. When a cell is planned, it's left as a gap only if no scene within the scope could supply it at that
   moment. A draft plans every cell of its region, and a repair plans just those that are affected or in
   their margins, within those of the release that it repairs, if any. So an old gap outside them stays,
   and so does one that only a later scene, or the end of a period, could fill, until that cell is next
   planned.
6. A released plan never changes, and it's the very revision that the editor approved.
7. A customer sees only the editions that were released to them. Nothing in a reply tells them of a
   draft, an unreleased repair, another customer's edition or exclusive scene, a withdrawal's reason, or
   which scenes were barred.
8. However it's drafted or repaired, my edition has no imagery outside its region and no barred scene.
   It has a scene outside its dates only in cells where an editor pinned it, in this edition or one that
   it descends from by repairs.
9. A repair has the same cells, dates and barred scenes as the edition that it repairs.
10. Every gap has exactly one reason, which is the first that's true of it, and no other cell has any.
    That holds in an analyst's report and in a customer's.
11. In a customer's report, a gap is `available` exactly when a new edition for them, with the same scope
    and no pins, would fill it.
12. Once I've demoted someone, they can do only what their new role allows.
13. A withdrawal is never refused because of how many editions have the scene, and each of them gets its
    repair once there's room.
14. Releases' repairs never take up room in a mosaic's quota of editions.
15. Between scenes of equal cost, the newer one comes first, and then the one registered first. That's the
    order in which they're tried, and it decides which neighbor gets a small patch. It holds with or
    without a scope, and for repairs.

## Other rules

### Scenes
- A scene can't be edited. To correct one, withdraw it and register it under a new name. A withdrawn scene
  still counts toward its mosaic's quotas.
- A scene is refused if it's dated after today in UTC, or has a cloudy cell outside its coverage.
- A scene is exclusive from when it's registered, and open to everyone from the very moment `until`.
- Analysts and editors see every scene and edition, including exclusive ones.
- If the clock is set back into an exclusive period, other customers' editions with that scene can't
  be released, repaired or read by them until it ends. Their lists still have those editions, but
  don't name the scene.

### Drafts
- A draft doesn't pick up new scenes, or ones whose period has ended, until it's planned again.
- Planning a draft again replaces all of its settings and pins, so a setting that's left out goes back
  to its default.
- A `scope` that's null counts as left out, and so does a null part of one. A scope is shown with each
  area's `width` and `height` filled in.
- A withdrawn or exclusive scene may be barred, and a scene may be barred twice.
- Cells touch side by side for seams and patches. A scene takes a whole stretch or none of it, so a seam can
  stay if the scene that would heal it also lies over much fresher imagery, and a small patch stays if it
  could only be split between neighbors. An editor can pin either away.
- Pins can't overlap, and the refusal of a pin names a cell. One that's outside the scope and has another
  fault gets `unusable_pin` or `outside_repair`, whichever cell or pin that's about, and not `outside_scope`.
- If a scene is withdrawn while a draft is being planned with it, the request gets 409 `stale_plan`
  and saves nothing.
- A customer sees their edition's `revision`, and so how many times it was planned.
- An edition's id shows when it was asked for, or for a repair, when the scene was withdrawn. Lists of
  editions are in that order.

### Withdrawals and repairs
- A withdrawal's one margin applies to all of its editions, and a release has at most one repair.
- Repairs wait for room if the disk is full, as they do for memory.
- When memory is so full that other writes get 507, a withdrawal uses a small reserve, which may not hold
  a `reason` of much over 1,000 bytes. Its reply may not be kept either, and then a repeat with the same
  `Idempotency-Key` gets 409 `already_done` or `withdrawn`.
- If an editor leaves out a repair's pin of a scene outside the dates, its cells beyond the margins stay as
  released. When a later margin reaches them, they're planned within the scope, and may become holes.
- A release's repair may be given its scope in other words, and then shows those. No region is the same
  as one of the whole grid, and no `barred` is the same as an empty one.

### Reasons for gaps
- For an analyst, a gap's reason may be `exclusive` or `cloudy` because of a scene that's barred or outside
  the dates.
- A customer's reasons are just what they'd be if the scenes that aren't on offer didn't exist, whether those
  are clear or cloudy. So a gap that only such a scene covers is `unavailable`, and one where it's clear and
  the rest are under cloud is `cloudy`. Hiding a bar any better would break rule 11.
- A cell whose scene has been withdrawn has no reason until a repair leaves it as a gap.
- A gap is `available` even if its mosaic has no room for another edition. A repair's reasons may list one
  beyond its margins as `available` or under `dates`, though only a new edition could fill it.
