# Editions of a Satellite Mosaic

A mosaic is one picture of a country, stitched together from satellite scenes that were taken on different
days. This HTTP service decides which scene supplies each cell of its grid, and publishes that plan.

Analysts register each scene's coverage, clouds and date, and any period in which it's exclusive to one
customer. An editor drafts an edition for a customer, may pin scenes to some of its cells, and releases it.
The customer then reads its plan. If a scene turns out to be faulty, an analyst withdraws it, and the
service drafts a local repair of each edition that has it.

## Running it

    stet build
    ADMIN_NAME=root ADMIN_PASSWORD='a long password' tmp/main

It listens on 127.0.0.1:8080 and saves its data in data/. HOST, PORT and DATA change those.

Run this example in another shell, with curl and python3. It releases an edition, withdraws one of its
scenes and reads the repair. The admin plays every part, including the customer's.

```sh
api() { route=$1; shift; curl -s "127.0.0.1:8080$route" -H "Authorization: Bearer $token" "$@"; }
field() { python3 -c "import json, sys; print(json.load(sys.stdin)['$1'])"; }

token=$(curl -s 127.0.0.1:8080/login --json '{"name":"root","password":"a long password"}' | field token)
me=$(api /me | field id)
mosaic=$(api /mosaics --json '{"name":"Alps","width":4,"height":2}' | field id)

api /mosaics/$mosaic/scenes --json '{"name":"may","taken":"2026-05-01",
  "coverage":[{"x":0,"y":0,"width":4,"height":2}],"cloudy":[{"x":3,"y":1}]}'
api /mosaics/$mosaic/scenes --json '{"name":"july","taken":"2026-07-01",
  "coverage":[{"x":2,"y":0,"width":2,"height":2}]}'

edition=$(api /mosaics/$mosaic/editions --json "{\"customer\":\"$me\"}" | field id)
api /editions/$edition/release --json '{"revision":1}'
api /releases/$edition      # "rows":[[0,0,1,1],[0,0,1,1]]

api /mosaics/$mosaic/scenes/july/withdrawal --json '{"reason":"striped","margin":1}'
sleep 1
repair=$(api /editions/$edition | field repaired_by)
api /editions/$repair       # "rows":[[0,0,0,0],[0,0,0,null]], with a hole at (3, 1)
```

## The API

Whoever joins is a **customer**. An admin can make them an **analyst**, an **editor** or an **admin**,
and each role may do all that those before it may.

| Route | Who | Body, or what it returns |
|-|-|-|
| `POST /join`, `POST /login` | anyone | `{name, password}`. Returns a bearer `token` |
| `GET /me`, `POST /logout` | customer | |
| `GET /releases`, `GET /releases/:id` | customer | Their own released editions |
| `GET /releases/:id/gaps` | customer | Why each gap of one of those is there |
| `GET /members`, `GET /mosaics` | analyst | |
| `PUT /members/:id/role` | admin | `{role}` |
| `POST /mosaics` | editor | `{name, width, height}` |
| `POST /mosaics/:id/scenes` | analyst | `{name, taken, coverage, cloudy?, exclusive?: {customer, until}}` |
| `GET /mosaics/:id/scenes`, `…/scenes/:name` | analyst | |
| `POST /mosaics/:id/scenes/:name/withdrawal` | analyst | `{reason, margin}`. Returns the editions that it's `repairing` |
| `POST /mosaics/:id/editions` | editor | `{customer, settings?, scope?, pins?: [{scene, area}]}` |
| `GET /mosaics/:id/editions`, `GET /editions/:id` | analyst | Drafts too, with their settings, scope and pins |
| `GET /editions/:id/gaps` | analyst | Why each gap is there |
| `PUT /editions/:id` | editor | `{revision, settings, scope?, pins}`. Plans a draft again |
| `POST /editions/:id/release` | editor | `{revision}` |
| `DELETE /editions/:id` | editor | Discards a draft |

- An area is `{x, y, width?, height?}`, from (0, 0) at the top left, and is one cell by default.
  `coverage` and `cloudy` are lists of areas. `customer` is a member's id, and `until` is a time such
  as `2027-06-01T00:00:00Z`.
- In an edition's `plan`, `rows[y][x]` is a position in `scenes`, or null. `gaps` and `outside` list
  the nulls inside and outside its region, as areas.
- A list returns `{items, next}`, and takes `?from=NEXT&limit=50`. An error is `{error, message}`.
  A write can be retried safely with an `Idempotency-Key` header.

## How scenes are chosen

An edition's `settings` say what its editor cares about.

| Setting | Default | Meaning |
|-|-|-|
| `age_weight` | 1 | What a cell costs for each day of its scene's age |
| `cloud_weight` | 1 | What it costs for each whole percent of its scene that's cloudy |
| `seam_weight` | 20 | What each edge between cells of two scenes costs |
| `min_patch` | 4 | A patch with fewer cells is smoothed away |

Each unpinned cell of the region starts with the cheapest scene within the scope that's clear there and
permitted. A scene's cloud percent is that of all of it, whatever the region. Each such scene then takes
over a whole stretch that it can supply, from one other scene or from several, where that lowers the
total cost. That's a local search, so the plan may not be the cheapest of all. With a high `seam_weight`,
it may stop while a takeover would still lower the cost.

Last, each small patch goes to a neighboring scene that can supply all of it: the one with the least
total cost, then the newer, then the first registered. It stays if there's none, as when it fills a
cloud's hole, or if it has a pin, or a cell outside a repair's margins.

## Editions made to order

A `scope` is `{region?, from?, to?, barred?}`, and a part that's left out restricts nothing.

```json
{"region": [{"x": 0, "y": 0, "width": 3, "height": 2}], "from": "2026-06-01", "to": "2026-08-31", "barred": ["july"]}
```

- `region` is a list of areas, which may overlap. Cells outside it are never gaps or holes, make no seams
  and join no patches, but a repair's margin counts across them.
- Scenes have to be taken between `from` and `to`, both included, and not be named in `barred`.
- An empty region, one that leaves the grid, `from` after `to`, or an unknown scene gets 400.
- A pin may name a scene outside the dates, which then supplies just the pinned cells. An otherwise good
  pin of a barred scene, or with a cell outside the region, gets 409 `outside_scope`.
- Planning again keeps the scope, unless it gives one, which replaces it whole. A repair keeps its
  edition's scope, and planning a release's repair with a different one gets 409 `scope_fixed`.
- A customer sees their edition's `scope` without `barred`.

## Withdrawals and repairs

An analyst withdraws a scene with a `reason` and a `margin`. That takes effect at once, however many editions
have the scene, and it can't be undone. No new plan may use the scene. Each edition that has it names it
in `withdrawn_scenes`, and a draft that has it can't be released.

The service then repairs those editions in the background. A repair plans just its **margins** again: the
withdrawn scene's cells, and those up to `margin` steps from them, diagonals included. There it may take
newer scenes and fill old gaps. A lost cell that no other scene can supply becomes a gap, called a **hole**.
Pins on the withdrawn scene move to `dropped_pins`, until an editor plans the edition again.

- **A draft** is repaired in place, as its next revision.
- **A release** never changes, and stays readable. Its repair is a new draft, which an editor has to release,
  and can't discard. The release names that in `repaired_by`, though its customer sees this only once it's
  released. The repair names its original in `repairs`, and its `changes` has the `cells` that differ and
  the `holes`.
- **An editor** who plans a release's repair again starts from the release, and can't pin a change beyond its
  margins.
- **A later withdrawal** mends a release's repair if that's still a draft, and otherwise drafts a repair of it.

## Why a cell is a gap

`GET /editions/:id/gaps` judges by the scenes and periods as they are now, and ignores withdrawn scenes.
It returns six lists of areas, with each gap in the first that fits:

| List | Meaning |
|-|-|
| `available` | A scene within the scope could supply it |
| `dates` | One could, but for the dates |
| `barred` | One could, if neither dates nor bars counted |
| `exclusive` | A scene is clear there, but in another customer's period |
| `cloudy` | Scenes cover it, all under cloud |
| `uncovered` | None covers it |

`dates` holds pins instead, which don't overlap. Each cell gets the scene that's fewest days outside the
dates, then the newer, then the first registered. For a release's repair, each pin lies wholly within the
margins, or wholly beyond them. So any pin that covers a hole can be used as it is, and one beyond the
margins gets 409 `outside_repair`.

`GET /releases/:id/gaps` is the customer's simpler form, and is refused just as `GET /releases/:id` is. It
judges by the scenes that are on offer to them now, which leaves out any that's withdrawn, barred by the
edition or in another customer's period. It returns four lists of areas, and names no scene:

| List | Meaning | What to do |
|-|-|-|
| `available` | A scene within the scope could supply it | Ask for a new edition, even if this one is a repair |
| `dates` | One could, but for the dates | Widen the dates |
| `cloudy` | The imagery on offer there, of any date, is under cloud | Wait for clear weather |
| `unavailable` | Any other gap | Order imagery |

## Roles and admins

A new role applies from its member's next request. There are two kinds of admin, and both show as `admin`.
One whom `ADMIN_NAME` added may change the role of one who was appointed through the API. Nobody may change
their own role or that of an admin whom `ADMIN_NAME` added, and an appointed admin can't change another
admin's. Those get 403 `outranked`.

In data from before there were two kinds, every admin counts as appointed, even the first. To demote
one, start the server with a new `ADMIN_NAME` and `ADMIN_PASSWORD`, which adds an admin who can.

## Limits

- A mosaic has up to 512 by 512 cells, and 5,000 scenes that cover 20 million cells between them. Drafting a
  full one takes about 1 to 10 seconds.
- A mosaic has up to 2,000 editions. A release's repair, released or not, doesn't count. Every other edition
  does, even a draft that was repaired in place.
- A request to draft or plan again is at most 1 MiB, which limits its pins and its region. So a very long
  list of `dates` pins may not fit.
- Weights go from 0 to 10,000, `min_patch` from 1 to 1,000, and a list's `limit` from 1 to 200.
- A withdrawal's `margin` goes from 0 to 511, and its `reason` has 1 to 2,000 bytes.
- If memory is short, repairs wait for room, and are then drafted without another request, even after a
  restart.
- A later withdrawal mends an unreleased repair only within its release's margins, which are those of the
  withdrawn scenes in that release. So its own margin may be cut short.

## What's proved, and what isn't

The proofs cover the functions that the routes and jobs call, when they don't panic. They trust the store,
and two facts that are checked on every read: that scenes are numbered with none missing, and that a repair's
original was released to the same customer.

### Proved
- **Scenes** are stored as they were registered, and are never removed, or changed except by a withdrawal.
- **A draft** plans every cell of its region. A cell that a draft or a repair plans gets a scene that's clear
  there, within the scope, not withdrawn and not in another customer's period. It's a gap only if there's none
  just then. A pinned cell gets the editor's scene, which may be outside the dates.
- **A withdrawal** picks every edition that has the scene and no repair yet.
- **A background repair** changes only its margins, keeps the scope, and drops only pins on withdrawn scenes,
  which it lists. A release's repair keeps to that release's margins and scope, whoever plans it again.
- **A release** is the revision that the editor named, and never changes. A customer reads only their own
  releases, as they were stored, and never a plan with a scene in another's period.
- **Each gap** is listed under its first true reason alone, and a customer's is `available` exactly when a new
  edition with the same scope and no pins would fill it, if the mosaic had room. Each `dates` pin could be
  honored in such an edition, and doesn't cross the edge of a repair's margins.
- **A customer's replies** from `/releases` don't depend on a withdrawal's reason, a draft, an unreleased
  repair, another's edition or what's in a scene in another's period. A release's reply doesn't depend on which
  scenes it bars, nor do its gaps' reasons on what's in those. This takes the stored plan as given, and leaves
  out where a page of the list ends.

A customer may still work out a bar by comparing two editions, and gets 409 `embargoed` if the clock is set
back into another's period. Nothing covers what timing or a member's id could reveal.

### Checked on every save
A change is refused if it breaks one of the rules in src/state/rules.stet. They check each saved plan's scenes,
pins and scope, a repair's margins, and how editions, scenes and grids may change. It isn't proved that they
always pass.

### Only tested
- The code around the proofs is only tested. It signs callers in, checks their roles, reads requests, passes on
  the caller, the time and a repair's original, saves a new draft, and writes replies and their `changes`.
- A plan's quality is only tested: how age, clouds, seams and ties are weighed, and that small patches are
  smoothed away in good time. A digest of 600 plans with no scope would show a change in them.
- Tests show that a full store saves a withdrawal, and that each affected edition gets one repair, despite
  races, crashes and full memory. They check that withdrawn scenes and released repairs are flagged.
- Tests show that `dates` pins don't overlap, name the nearest scene, and are accepted for a hole.
- Tests show that another customer's scenes and editions don't sway a plan, an id or where a page ends.
- Tests also check that good requests are accepted and lists are complete, which refusal a bad pin gets, the
  quotas and the largest sizes.
