# Notes

## Open questions about the spec
- **When does an exclusive period begin?** The spec only restricts a scene "before its period
  ends". So a period has just an end, and the scene is exclusive from when it's registered.
- **What becomes of a released edition whose scene is withdrawn?** Its customer may already have
  assembled it, so its plan stays readable and unchanged, with the scene flagged. The repair is a
  new edition, which an editor has to release.
- **Who chooses a repair's margin?** Whoever withdraws the scene, once for all its editions.
- **What if a pin and a withdrawal disagree?** The withdrawal wins, and the pin is listed as dropped.
- **How near the cheapest must a plan be?** A scene takes a whole stretch or none of it. So a seam can
  stay if the scene that would heal it also lies over much fresher imagery, and a small patch stays if
  it could only be split between neighbors. An editor can pin either away. A search that cuts stretches
  up (graph cuts) would find more of these, but drafts would be slower.
- **Should a withdrawal make room in a full mosaic?** It doesn't, so once 76 scenes of the largest grid
  are registered, a faulty one can't be replaced. Not counting withdrawn scenes would allow that, but
  they're kept, so a mosaic's size would have no limit.

## Rules that must always hold
1. Every cell of my edition names one scene that covers it, is clear there and wasn't withdrawn
   when the edition was released, or else is marked as a gap.
2. My exclusive scene never appears in another customer's edition before my period ends.
3. Repairing a withdrawal changes nothing outside the affected cells and the chosen margin.
4. A cell that I pinned gets the scene that I chose. If it can't, I'm told.
5. When a cell is planned, it's left as a gap only if no scene could supply it at that moment. A
   draft plans every cell, and a repair plans just the affected cells and their margins, within those
   of the release that it repairs, if any. So an old gap outside them stays, and so does one that only
   a later scene, or the end of a period, could fill, until that cell is next planned.
6. A released plan never changes, and it's the very revision that the editor approved.
7. A customer sees only the editions that were released to them. Nothing in a reply tells them of a
   draft, an unreleased repair, another customer's edition or exclusive scene, or a withdrawal's reason.

## Other rules
- A scene can't be edited, and a withdrawal can't be undone. To correct a scene, withdraw it and
  register it under a new name. A withdrawn scene still counts toward its mosaic's quotas.
- A scene is refused if it's dated after today in UTC, or has a cloudy cell outside its coverage.
- An exclusive scene is open to everyone from the very moment `until`.
- Analysts and editors see every scene and edition, including exclusive ones.
- A draft doesn't pick up new scenes, or ones whose period has ended, until it's planned again.
- Planning a draft again replaces all of its settings and pins, so a setting that's left out goes back
  to its default. The request may be up to 1 MiB, which limits the pins.
- Between scenes of equal cost, the newer one is tried first, and then the one registered first.
- Cells touch side by side for seams and patches. A margin counts diagonal steps too.
- Weights go from 0 to 10,000, `min_patch` from 1 to 1,000, and a margin from 0 to 511.
- Pins can't overlap. A draft with a pin that can't be honored is refused, and the reply names the cell.
- Repairs are drafted in the background, just after the withdrawal. Meanwhile an edition shows the
  scene in `withdrawn_scenes`, and can't be released.
- A draft is repaired where it is, as its next revision, and its holes are among its `gaps`. Pins on
  the withdrawn scene move to `dropped_pins`, until an editor plans it again.
- A released edition has at most one repair, which can't be discarded. A later withdrawal mends that
  repair if it's still a draft, and otherwise drafts a repair of it. Repairs aren't held to the quota.
- Within its margin, a repair may take newer scenes and fill old gaps. An editor who plans it again
  starts from the released edition, and can't pin a change outside the margin.
- A customer sees which of their scenes were withdrawn, and hears of a repair once it's released. They
  see their edition's `revision` too, and so how many times it was planned.
- An edition's id shows when it was asked for, or for a repair, when the scene was withdrawn. Lists of
  editions are in that order.
- If a scene is withdrawn while a draft is being planned with it, the request gets 409 `stale_plan`
  and saves nothing.
- If the clock is set back into an exclusive period, other customers' editions with that scene can't
  be released, repaired or read by them until it ends. Their lists still have those editions, but
  don't name the scene.
