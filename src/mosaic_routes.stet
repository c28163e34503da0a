// The routes for mosaics, which are the maps that scenes and editions belong to.
import json { Json }
import server/http { Created, Reply, Request, Response }
import server/verbs { Verbs }
import ./access { Analyst, Editor }
import ./grid { Grid, Side }
import ./ids
import ./paging { Page, Wanted }
import ./state { database, Mosaic, MosaicName }

pub fn add_routes(edit router: http.Router<Text>) {
  router.write("POST /mosaics", create)
  router.read("GET /mosaics", list)
}

data MosaicView is Json { id: Text, name: Text, width: Int, height: Int }

fn view(id: Str, mosaic: Mosaic) -> MosaicView {
  MosaicView { id, name: mosaic.name, width: mosaic.grid.width, height: mosaic.grid.height }
}

data NewMosaic is Json { name: MosaicName, width: Side, height: Side }

fn create(editor: Editor, request: Request, new: NewMosaic) -> Response {
  database.write(request, editor.caller, (state, _) => {
    id = ids.new(Clock.now())
    mosaic = Mosaic { name: new.name, grid: Grid { width: new.width, height: new.height } }
    state.mosaics.insert(id, mosaic)
    Created(view(id, mosaic)).respond()
  })
}

fn list(_: Analyst, request: Request, wanted: Wanted) -> Page<MosaicView> {
  database.read(request, state => {
    page = state.mosaics.all().page(wanted.from, wanted.limit, (id, mosaic) => view(id, mosaic))
    Page { items: page.items, next: page.next }
  })
}
