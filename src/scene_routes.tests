import server/scenarios { kill, start }
import ./clients { sign_up, with_server }
import ./studio { open_studio }

const cloudy_corner = """
  \{"name":"a","taken":"2027-02-01","coverage":[\{"x":1,"y":0,"width":2,"height":2}],
  "cloudy":[\{"x":2,"y":1}]}
  """

test "a registered scene survives a crash, and reads back as clear and cloudy areas"
    with scenarios {
  with_server(() => {
    studio = open_studio(4, 3)
    expect sign_up("ann").post(studio.scenes(), cloudy_corner).status() == 403
    expect studio.analyst.post(studio.scenes(), cloudy_corner).status() == 201

    kill()
    start([])
    shown = studio.analyst.get("{studio.scenes()}/a")
    expect shown.int_at("covered_cells") == 4 and shown.int_at("cloud_percent") == 25
    expect shown.json_at("cloudy") == `[{"x":2,"y":1,"width":1,"height":1}]`
    expect shown.json_at("clear")
      == `[{"x":1,"y":0,"width":2,"height":1},{"x":1,"y":1,"width":1,"height":1}]`
    expect studio.analyst.get(studio.scenes()).text_at("items.0.taken") == "2027-02-01"
    expect studio.analyst.get("{studio.scenes()}/b").status() == 404
  })
}

test "a scene that doesn't make sense is refused" with scenarios {
  with_server(() => {
    studio = open_studio(4, 3)
    mistakes = [
      (`"width":2`, `"width":4`),
      (`"x":2,"y":1`, `"x":0,"y":0`),
      (`"x":2,"y":1`, `"x":2,"y":3`),
      (`{"x":1,"y":0,"width":2,"height":2}`, ""),
      ("2027-02-01", "2027-03-02"),
      ("2027-02-01", "2027-02-30"),
      (`"a"`, `"a/b"`),
      (`"a"`, `".."`),
      (`"a"`, `"a","exclusive":{"customer":"nobody","until":"2028-01-01T00:00:00Z"}`),
      (`"a"`, `"a","exclusiv":{}`),
    ]

    for (right, wrong) in mistakes {
      body = cloudy_corner.replace(right, wrong)
      expect studio.analyst.post(studio.scenes(), body).status() == 400
    }

    expect studio.analyst.post("/mosaics/none/scenes", cloudy_corner).status() == 404
    expect studio.analyst.post(studio.scenes(), cloudy_corner).status() == 201
    expect studio.analyst.post(studio.scenes(), cloudy_corner).text_at("error") == "name_taken"
  })
}
