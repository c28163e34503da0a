# Editions of a Satellite Mosaic

An HTTP service that drafts and publishes which satellite scene supplies each cell of a map.
Analysts register scenes, editors draft and release an edition for a customer, and the customer
reads its assembly plan. Withdrawing a faulty scene drafts a local repair of each edition that has it.

## Running it

    stet build
    ADMIN_NAME=root ADMIN_PASSWORD='a long password' tmp/main

It listens on 127.0.0.1:8080 and saves its data in data/. HOST, PORT and DATA change those.

Here the admin plays every part, including the customer's:

```sh
api() { route=$1; shift; curl -s "127.0.0.1:8080$route" -H "Authorization: Bearer $token" "$@"; }
field() { python3 -c "import json, sys; print(json.load(sys.stdin)['$1'])"; }

token=$(curl -s 127.0.0.1:8080/login --json '{"name":"root","password":"a long password"}' | field token)
me=$(api /me | field id)
mosaic=$(api /mosaics --json '{"name":"Alps","width":4,"height":2}' | field id)

api /mosaics/$mosaic/scenes --json '{"name":"may","taken":"2026-05-01",
  "coverage":[{"x":0,"y":0,"width":4,"height":2}],"cloudy":[{"x":3,"y":1}]}'
api /mosaics/$mosaic/scenes --json '{"name":"july","taken":"2026-07-01",
  "coverage":[{"x":2,"y":0,"width":2,"height":2}]}'

edition=$(api /mosaics/$mosaic/editions --json "{\"customer\":\"$me\"}" | field id)
api /editions/$edition/release --json '{"revision":1}'
api /releases/$edition      # "rows":[[0,0,1,1],[0,0,1,1]]

api /mosaics/$mosaic/scenes/july/withdrawal --json '{"reason":"striped","margin":1}'
sleep 1
repair=$(api /editions/$edition | field repaired_by)
api /editions/$repair       # "rows":[[0,0,0,0],[0,0,0,null]], with a hole at (3, 1)
```

## The API

Whoever joins is a **customer**. An admin can make them an **analyst**, an **editor** or an **admin**,
and each role may do all that those before it may. A new role applies from its member's next request.

There are two kinds of admin, and both show as `admin`. One whom `ADMIN_NAME` added may change the role
of one who was appointed through the API. Nobody may change their own role or that of an admin whom
`ADMIN_NAME` added, and an appointed admin can't change another admin's. Those get 403 `outranked`.

In data from before there were two kinds, every admin counts as appointed, even the first. To demote
one, start the server with a new `ADMIN_NAME` and `ADMIN_PASSWORD`, which adds an admin who can.

| Route | Who | Body, or what it returns |
|-|-|-|
| `POST /join`, `POST /login` | anyone | `{name, password}`. Returns a bearer `token` |
| `GET /me`, `POST /logout` | customer | |
| `GET /releases`, `GET /releases/:id` | customer | Their own released editions |
| `GET /releases/:id/gaps` | customer | Why each gap of one of those is there |
| `GET /members`, `GET /mosaics` | analyst | |
| `PUT /members/:id/role` | admin | `{role}` |
| `POST /mosaics` | editor | `{name, width, height}` |
| `POST /mosaics/:id/scenes` | analyst | `{name, taken, coverage, cloudy?, exclusive?: {customer, until}}` |
| `GET /mosaics/:id/scenes`, `…/scenes/:name` | analyst | |
| `POST /mosaics/:id/scenes/:name/withdrawal` | analyst | `{reason, margin}`. Returns the editions that it's `repairing` |
| `POST /mosaics/:id/editions` | editor | `{customer, settings?, scope?, pins?: [{scene, area}]}` |
| `GET /mosaics/:id/editions`, `GET /editions/:id` | analyst | Drafts too, with their settings, scope and pins |
| `GET /editions/:id/gaps` | analyst | Why each gap is there |
| `PUT /editions/:id` | editor | `{revision, settings, scope?, pins}`. Plans a draft again |
| `POST /editions/:id/release` | editor | `{revision}` |
| `DELETE /editions/:id` | editor | Discards a draft |

- An area is `{x, y, width?, height?}`, from (0, 0) at the top left, and is one cell by default.
  `coverage` and `cloudy` are lists of areas. `customer` is a member's id, and `until` is a time such
  as `2027-06-01T00:00:00Z`.
- In an edition's `plan`, `rows[y][x]` is a position in `scenes`, or null. `gaps` and `outside` list
  the nulls inside and outside its region, as areas. A repair also has `changes`, with the `cells` that
  differ from the edition that it `repairs`, and the `holes` that the withdrawal left.
- A list returns `{items, next}`, and takes `?from=NEXT&limit=50`. An error is `{error, message}`.
  A write can be retried safely with an `Idempotency-Key` header.
- A mosaic has up to 512 by 512 cells, 5,000 scenes that cover 20 million cells between them, and
  2,000 editions. Drafting a full one takes about 1 to 10 seconds.
- A release's repair, released or not, doesn't count toward the 2,000. Every other edition does, even a
  draft that was repaired in place.
- A withdrawal takes effect at once, however many editions have the scene. If memory is short, their
  repairs wait for room, and are then drafted without another request, even after a restart.
- A later withdrawal mends an unreleased repair only within its release's margins, which are those of the
  withdrawn scenes in that release. So its own margin may be cut short.

## Editions made to order

A `scope` is `{region?, from?, to?, barred?}`, and a part that's left out restricts nothing.

```json
{"region": [{"x": 0, "y": 0, "width": 3, "height": 2}], "from": "2026-06-01", "to": "2026-08-31", "barred": ["july"]}
```

- `region` is a list of areas, which may overlap. Cells outside it are never gaps or holes, make no seams
  and join no patches, but a repair's margin counts across them.
- Scenes have to be taken between `from` and `to`, both included, and not be named in `barred`.
- An empty region, one that leaves the grid, `from` after `to`, or an unknown scene gets 400.
- A pin may name a scene outside the dates, which then supplies just the pinned cells. An otherwise good
  pin of a barred scene, or with a cell outside the region, gets 409 `outside_scope`.
- Planning again keeps the scope, unless it gives one, which replaces it whole. A repair keeps its
  edition's scope, and planning a release's repair with a different one gets 409 `scope_fixed`.
- A customer sees their edition's `scope` without `barred`.

`GET /editions/:id/gaps` judges by the scenes and periods as they are now, and ignores withdrawn scenes.
It returns six lists of areas, with each gap in the first that fits:

| List | Meaning |
|-|-|
| `available` | A scene within the scope could supply it |
| `dates` | One could, but for the dates |
| `barred` | One could, if neither dates nor bars counted |
| `exclusive` | A scene is clear there, but in another customer's period |
| `cloudy` | Scenes cover it, all under cloud |
| `uncovered` | None covers it |

`dates` holds pins instead, which don't overlap. Each cell gets the scene that's fewest days outside the
dates, then the newer, then the first registered. For a release's repair, each pin lies wholly within the
margins where an editor may change it, or wholly beyond them. So any pin that covers a hole can be used as
it is, and one beyond the margins gets 409 `outside_repair`. A request to draft or plan again is at most
1 MiB, so a very long list of `dates` pins may not fit.

`GET /releases/:id/gaps` is the customer's simpler form, and is refused just as `GET /releases/:id` is. It
judges by the scenes that are on offer to them now, which leaves out any that's withdrawn, barred by the
edition or in another customer's period. It returns four lists of areas, and names no scene:

| List | Meaning | What to do |
|-|-|-|
| `available` | A scene within the scope could supply it | Ask for a new edition, even if this one is a repair |
| `dates` | One could, but for the dates | Widen the dates |
| `cloudy` | The imagery on offer there, of any date, is under cloud | Wait for clear weather |
| `unavailable` | Any other gap | Order imagery |

## How scenes are chosen

| Setting | Default | Meaning |
|-|-|-|
| `age_weight` | 1 | What a cell costs for each day of its scene's age |
| `cloud_weight` | 1 | What it costs for each whole percent of its scene that's cloudy |
| `seam_weight` | 20 | What each edge between cells of two scenes costs |
| `min_patch` | 4 | A patch with fewer cells is smoothed away |

Each unpinned cell of the region starts with the cheapest scene within the scope that's clear there and
permitted. A scene's cloud percent is that of all of it, whatever the region. Each such scene then takes
over a whole stretch that it can supply, from one other scene or from several, where that lowers the
total cost. That's a local search, so the plan may not be the cheapest of all. With a high `seam_weight`,
it may stop while a takeover would still lower the cost.

Last, each small patch goes to a neighboring scene that can supply all of it: the one with the least
total cost, then the newer, then the first registered. It stays if there's none, as when it fills a
cloud's hole, or if it has a pin, or a cell outside a repair's margins.

## What's proved, and what isn't

The proofs cover the functions that the routes and jobs call, when they don't panic, and take the store's
word for what its tables do. The code around those is only tested: signing in, reading a request, passing
on its caller and the time, saving an editor's new draft, and writing a reply as JSON. The proofs also lean
on two facts that are checked on every read: that a mosaic's scenes are numbered with none missing, and
that a repair's original, the edition that it repairs, was released to the same customer.

**Proved** of scenes:
- A new scene's clear cells are exactly its registered coverage less its cloudy cells, and it's
  stored with the date and the exclusive period that it was given.
- A withdrawal marks the scene that was named, with the margin that was chosen. It's turned down only if
  there's no such scene, or that's already withdrawn. That a full store still saves it is only tested.
- No route or job removes a scene, or changes one except to withdraw it.

**Proved** of drafts and repairs, whether an editor or a background job plans them:
- Each is planned from its mosaic's stored scenes, for the edition's own customer.
- A draft plans every cell. A repair plans just the cells of withdrawn scenes and their margins, and
  leaves the rest as they were. However often a release's repair is planned, it stays within the margins
  of the withdrawn scenes in that release.
- A cell that's planned gets a scene that's clear there, isn't withdrawn or barred, isn't in another
  customer's period, and is within the dates unless it's pinned there. It's a gap only if there's no such
  scene just then. A cell outside the region gets none.
- A draft has the scope that the editor gave, or else the one that it had. A job keeps the scope, and an
  editor can't change the region, dates or barred scenes of a release's repair.
- So no draft or repair gains imagery outside its region, or a barred scene. It has a scene outside its
  dates only where that's pinned, or where its original has it.
- Every pinned cell gets the scene that the editor named. A job drops just the pins on withdrawn scenes,
  and lists them.
- A withdrawal picks every edition that has the scene and no repair yet. A job can plan the repair unless
  a pin that it has to keep can't be honored, and what it saves is what it planned. That each of those
  editions gets a job, which runs and is saved, is only tested.

**Proved** of the reasons for gaps:
- In an analyst's report and in a customer's, each gap is in the list for the first reason that's true of
  it, and in no other. No other cell is in any.
- A customer's gap is `available` exactly when a new edition for them, planned just then with the same
  scope and no pins, would fill it. That leaves out whether the mosaic has room for another edition.
- Each pin under `dates` could be honored in a new edition with the same scope. For a release's repair,
  it's wholly within the margins of the original that it's worked out from, or wholly beyond them. It's only
  tested that the route passes the right original, that a repair accepts a pin that covers a hole, that a
  pin's scene is the nearest to the dates, and that the pins don't overlap.
- `GET /releases/:id/gaps` explains the stored plan, and is refused just when and how `GET /releases/:id` is.

**Proved** of releases:
- A release saves the revision that the editor named, just as it was, and no route or job changes or
  removes a released edition.
- A customer reads only editions that were released to them, and never a plan with a scene in another
  customer's period.
- `GET /releases/:id` shows the stored plan, region and dates. Its `scenes` are just those that the plan
  uses, `gaps` and `gap_cells` are the nulls in the region, and `outside` is the cells beyond it.
- A repair's `changes` are worked out as just the cells where it differs from its original. That they're
  put in the reply is only tested.

**Proved** of what's kept from a customer, on the three `/releases` routes:
- No reply or refusal depends on a withdrawal's reason, a draft, an unreleased repair or another
  customer's edition. For the list, that's proved of which editions it has and what it says of each.
  Where a page ends is only tested.
- None depends on what's in a scene that's in another customer's period. But if the clock is set back, so
  that their own edition has such a scene, they get 409 `embargoed`.
- `GET /releases/:id` doesn't depend on which scenes are barred, and their gap reasons don't depend on
  what's in a barred or withdrawn scene. They may still work out a bar by comparing two of their editions.

Those three take the stored plan as given. It's only tested that another customer's scenes and editions
don't sway the plan or the id that an edition gets. Nothing covers what could be learned from how long a
reply or a repair takes, or from a member's id.

**Checked again whenever an edition is saved** or released, so that a change that breaks one is refused:
- Each cell names a clear, permitted scene that isn't withdrawn, or names none, and the plan holds the
  edition's listed pins.
- The plan has no imagery outside its region and no barred scene, and has a scene outside its dates only
  where it's pinned, or where its original has that scene.
- A released edition's repair differs from it only within the margins, and has the same scope.
- Unless an editor is planning it again, a draft keeps its scope and changes only within the margins,
  and a repair loses no pin but those on withdrawn scenes, which it lists.
- An edition keeps its mosaic, customer and original, and changes only by a new revision or by being
  released as it is.

Every save is also checked to keep each mosaic's grid, and the numbering of its scenes. It isn't proved
that these checks always pass.

**Only tested:** that good requests are accepted; the weighing of age, clouds and seams; that small
patches are smoothed away, to the right neighbor and in good time; that every affected edition gets one
repair, despite races, crashes and full memory; the quotas; that withdrawn scenes and released repairs
are flagged; the roles, and who may change whose; that lists are complete; that an edition with no scope
gets the plan that it always has, apart from ties in smoothing; which refusal a bad pin gets; and the
largest sizes.
