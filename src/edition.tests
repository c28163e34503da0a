import codec
import sha256
import ./drawing { picture_of, withdrawn }
import ./grid { Area }
import ./samples { Sample }

// These are the plans from before there were scopes, apart from seed 208's draft, which NOTES.md's
// rule on ties has since changed. Change the digest only if you mean to change how scenes are
// chosen.
test "with no scope, drafts and repairs get the plans that they always have" {
  var pictures = ""
  for seed in 0..300 {
    sample = Sample.speckled(u64(seed))
    var brief = sample.brief()
    brief.settings.min_patch = 1 + seed % 5

    chosen: List<Pin> = if sample.is_usable(0, 7) {
      [Pin { area: Area { x: 2, y: 1 }, scene: 0 }]
    } else {
      []
    }

    plan = fresh_plan(brief, chosen)
    draft = Edition { mosaic: "m", customer: "ann", settings: brief.settings, pins: chosen, plan }
    brief.scenes[seed % 4] = withdrawn(brief.scenes[seed % 4], seed % 3)
    for it in [copy plan, draft.mended(brief, plan).plan] {
      pictures.add("{picture_of(brief, it.cells)} {it.gap_count}\n")
    }
  }

  expect codec.hex(sha256.sha256(pictures))
    == "a692c7145815701a27405f718d0064d1febb05faf2e70d1a12a71e42c796d66d"
}
