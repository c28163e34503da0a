import codec
import sha256
import ./drawing { picture_of, withdrawn }
import ./grid { Area }
import ./samples { Sample }

// The digest was recorded before there were scopes. Only a ticket that changes how scenes are
// chosen may change it.
test "with no scope, drafts and repairs get the plans that they always have" {
  var pictures = ""
  for seed in 0..300 {
    sample = Sample.speckled(u64(seed))
    var brief = sample.brief()
    brief.settings.min_patch = 1 + seed % 5

    chosen: List<Pin> = if sample.is_usable(0, 7) {
      [Pin { area: Area { x: 2, y: 1 }, scene: 0 }]
    } else {
      []
    }

    plan = fresh_plan(brief, chosen)
    draft = Edition { mosaic: "m", customer: "ann", settings: brief.settings, pins: chosen, plan }
    brief.scenes[seed % 4] = withdrawn(brief.scenes[seed % 4], seed % 3)
    for it in [copy plan, draft.mended(brief, plan).plan] {
      pictures.add("{picture_of(brief, it.cells)} {it.gap_count}\n")
    }
  }

  expect codec.hex(sha256.sha256(pictures))
    == "6ac285603a54edc7503e4e473b24d3795f8ca0e6d87df11a2fed970914a01512"
}
