# Editions of a Satellite Mosaic

An HTTP service that drafts and publishes which satellite scene supplies each cell of a map.
Analysts register scenes, editors draft and release an edition for a customer, and the customer
reads its assembly plan. Withdrawing a faulty scene drafts a local repair of each edition that has it.

## Running it

    stet build
    ADMIN_NAME=root ADMIN_PASSWORD='a long password' tmp/main

It listens on 127.0.0.1:8080 and saves its data in data/. HOST, PORT and DATA change those.

Here the admin plays every part, including the customer's:

```sh
api() { route=$1; shift; curl -s "127.0.0.1:8080$route" -H "Authorization: Bearer $token" "$@"; }
field() { python3 -c "import json, sys; print(json.load(sys.stdin)['$1'])"; }

token=$(curl -s 127.0.0.1:8080/login --json '{"name":"root","password":"a long password"}' | field token)
me=$(api /me | field id)
mosaic=$(api /mosaics --json '{"name":"Alps","width":4,"height":2}' | field id)

api /mosaics/$mosaic/scenes --json '{"name":"may","taken":"2026-05-01",
  "coverage":[{"x":0,"y":0,"width":4,"height":2}],"cloudy":[{"x":3,"y":1}]}'
api /mosaics/$mosaic/scenes --json '{"name":"july","taken":"2026-07-01",
  "coverage":[{"x":2,"y":0,"width":2,"height":2}]}'

edition=$(api /mosaics/$mosaic/editions --json "{\"customer\":\"$me\"}" | field id)
api /editions/$edition/release --json '{"revision":1}'
api /releases/$edition      # "rows":[[0,0,1,1],[0,0,1,1]]

api /mosaics/$mosaic/scenes/july/withdrawal --json '{"reason":"striped","margin":1}'
sleep 1
repair=$(api /editions/$edition | field repaired_by)
api /editions/$repair       # "rows":[[0,0,0,0],[0,0,0,null]], with a hole at (3, 1)
```

## The API

Whoever joins is a **customer**. An admin can make them an **analyst**, an **editor** or an **admin**,
and each role may do all that those before it may.

| Route | Who | Body, or what it returns |
|-|-|-|
| `POST /join`, `POST /login` | anyone | `{name, password}`. Returns a bearer `token` |
| `GET /me`, `POST /logout` | customer | |
| `GET /releases`, `GET /releases/:id` | customer | Their own released editions |
| `GET /members`, `GET /mosaics` | analyst | |
| `PUT /members/:id/role` | admin | `{role}` |
| `POST /mosaics` | editor | `{name, width, height}` |
| `POST /mosaics/:id/scenes` | analyst | `{name, taken, coverage, cloudy?, exclusive?: {customer, until}}` |
| `GET /mosaics/:id/scenes`, `…/scenes/:name` | analyst | |
| `POST /mosaics/:id/scenes/:name/withdrawal` | analyst | `{reason, margin}`. Returns the editions that it's `repairing` |
| `POST /mosaics/:id/editions` | editor | `{customer, settings?, pins?: [{scene, area}]}` |
| `GET /mosaics/:id/editions`, `GET /editions/:id` | analyst | Drafts too, with their settings and pins |
| `PUT /editions/:id` | editor | `{revision, settings, pins}`. Plans a draft again |
| `POST /editions/:id/release` | editor | `{revision}` |
| `DELETE /editions/:id` | editor | Discards a draft |

- An area is `{x, y, width?, height?}`, from (0, 0) at the top left, and is one cell by default.
  `coverage` and `cloudy` are lists of areas. `customer` is a member's id, and `until` is a time such
  as `2027-06-01T00:00:00Z`.
- In an edition's `plan`, `rows[y][x]` is a position in `scenes`, or null for a gap, and `gaps` lists
  those as areas. A repair also has `changes`, with the `cells` that differ from the edition that it
  `repairs`, and the `holes` that the withdrawal left.
- A list returns `{items, next}`, and takes `?from=NEXT&limit=50`. An error is `{error, message}`.
  A write can be retried safely with an `Idempotency-Key` header.
- A mosaic has up to 512 by 512 cells, 5,000 scenes that cover 20 million cells between them, and
  2,000 editions. Drafting a full one takes 2 to 8 seconds.

## How scenes are chosen

| Setting | Default | Meaning |
|-|-|-|
| `age_weight` | 1 | What a cell costs for each day of its scene's age |
| `cloud_weight` | 1 | What it costs for each whole percent of its scene that's cloudy |
| `seam_weight` | 20 | What each edge between cells of two scenes costs |
| `min_patch` | 4 | A patch with fewer cells is smoothed away |

Each unpinned cell starts with the cheapest scene that's clear there and permitted. Scenes then take
over parts of each other's patches wherever that lowers the total cost. That's a local search, so the
plan may not be the cheapest of all. Last, each small patch goes to a neighboring scene that can
supply all of it. It stays if there's none, as when it fills a cloud's hole, or if it has a pin.

## What's proved, and what isn't

**Proved,** of the functions that make a draft or a repair, for any scenes that they're given:
- Each cell of a draft names a scene that's clear there, isn't withdrawn and isn't in another
  customer's exclusive period. It's a gap only if there's no such scene. The same goes for each cell
  that a repair changes, or that had a withdrawn scene.
- A repair changes only cells that had a withdrawn scene, or are within its margin of one.
- A plan gives every cell of each pin its pinned scene.

**Proved** of the stored data:
- No route or job changes or removes a released edition, or changes a scene except to withdraw it.
- A release saves the revision that the editor named, just as it was.
- The lookup behind `GET /releases/:id` returns only an edition that was released to the customer
  who's asked about, and none of whose listed scenes is in another customer's period.

**Checked on every save,** including a release: each cell names a clear, permitted scene that isn't
withdrawn, or is a gap, and a released edition's repair differs from it only within the margins.

**Only tested:** turning a scene's areas into cells, and plans into JSON; that good requests are
accepted; the weighing of age, clouds and seams; that small patches are smoothed away; that a repair
may use all of its margin, and drops only the withdrawn scene's pins; that every affected edition
gets one repair, despite races and crashes; the roles and lists; and the largest sizes.
