# Notes

## Open questions about the spec
- **When does an exclusive period begin?** The spec only restricts a scene "before its period
  ends". So a period has just an end, and the scene is exclusive from when it's registered.
- **What becomes of a released edition whose scene is withdrawn?** Its customer may already have
  assembled it, so its plan stays readable and unchanged, with the scene flagged. The repair is a
  new edition, which an editor has to release.
- **Who chooses a repair's margin?** Whoever withdraws the scene, once for all its editions.
- **What if a pin and a withdrawal disagree?** The withdrawal wins, and the pin is listed as dropped.

## Rules that must always hold
1. Every cell of my edition names one scene that covers it, is clear there and wasn't withdrawn
   when the edition was released, or else is marked as a gap.
2. My exclusive scene never appears in another customer's edition before my period ends.
3. Repairing a withdrawal changes nothing outside the affected cells and the chosen margin.
4. A cell that I pinned gets the scene that I chose. If it can't, I'm told.
5. No cell is left as a gap when a scene could have supplied it.
6. A released plan never changes, and it's the very revision that the editor approved.
7. A customer sees only the editions that were released to them.
