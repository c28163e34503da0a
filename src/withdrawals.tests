import server/scenarios
import ./clients { id_of, open_studio, pin, sign_up, with_server }

test "a withdrawn scene says why, and is left out of new drafts and pins" with scenarios {
  with_server(() => {
    (studio, ann) = (open_studio(4, 1), id_of(sign_up("ann")))
    studio.add("a", 1, "####")
    expect studio.withdraw("a", -1).status() == 400 and studio.withdraw("b", 0).status() == 404
    expect studio.withdraw("a", 0).status() == 202
    expect studio.withdraw("a", 5).text_at("error") == "withdrawn"
    expect studio.analyst.get("{studio.scenes()}/a").json_at("withdrawal")
      == `{"reason":"striped","margin":0}`

    expect studio.picture(studio.draft(ann)) == "...."
    expect studio.try_draft(ann, pin("a", 0, 0)).text_at("error") == "unusable_pin"
  })
}

test "a draft is repaired where it is, and says which pins it dropped" with scenarios {
  with_server(() => {
    (studio, ann) = (open_studio(8, 1), id_of(sign_up("ann")))
    studio.add("a", 90, "#######~")
    untouched = studio.draft(ann)
    studio.add("b", 50, "......##")
    id = studio.draft(ann, pin("b", 6, 0))
    studio.add("c", 1, "#######.")
    expect studio.picture(id) == "aaaaaabb"

    expect studio.withdraw("b", 3).json_at("repairing") == "[\"{id}\"]"
    expect studio.release(id).status() == 409
    studio.wait_for_repairs()
    expect studio.picture(id) == "aaacccc." and studio.picture(untouched) == "aaaaaaa."

    shown = studio.editor.get("/editions/{id}")
    expect shown.json_at("pins") == "[]" and shown.text_at("dropped_pins.0.scene") == "b"
    expect studio.release(id, 2).status() == 200
  })
}
