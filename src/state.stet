// The stored tables. Rows are kept in memory, and each change is synced to a log on disk before its
// response is sent. The parts have the operations on the tables, and the rules that a save follows.
part state/scenes, state/editions, state/rules

import error
import server/saved_state { Tx }
import server/store
import ./access { Role }
import ./brief { Brief, Settings }
import ./edition { Edition }
import ./grid { Grid }
import ./pins
import ./plan { Plan }
import ./repair
import ./scene { Scene }
import ./scope { Bounds, Scope }

pub type MosaicName = Text where 1 <= it.size <= 200

pub data Mosaic { name: MosaicName, grid: Grid }

pub data SceneIndexes { name: store.Index<(Text, Text)> }

pub SceneIndexes is store.Indexes<(Text, Int), Scene> {
  fn add_keys(edit self, key: (Text, Int), scene: Scene) { @name.add_unique((key.0, scene.name)) }
}

pub data EditionIndexes {
  mosaic: store.Index<Text>,
  quota: store.Index<Text>,  // the mosaic whose quota the edition counts toward
  released_to: store.Index<Text>,
  repairs: store.Index<Text>,
}

pub EditionIndexes is store.Indexes<Text, Edition> {
  fn add_keys(edit self, _id: Text, edition: Edition) {
    @mosaic.add(edition.mosaic)
    if edition.repairs is none { @quota.add(edition.mosaic) }
    if edition.is_released() { @released_to.add(edition.customer) }
    if edition.repairs is some(original) { @repairs.add_unique(original) }
  }
}

// A withdrawal whose editions haven't all been given their jobs. They're taken in order of id.
pub data Backlog { withdrawn_at: Moment, done_through: Text = "" }

pub type State {
  pub mosaics: store.Table<Text, Mosaic> = store.Table(),

  // By mosaic and number. A mosaic's scenes are numbered from 0, in the order that they came.
  pub scenes: store.Table<(Text, Int), Scene, store.InMemory, SceneIndexes> = store.Table(),
  pub editions: store.Table<Text, Edition, store.InMemory, EditionIndexes> = store.Table(),

  // By the withdrawn scene's mosaic and number.
  pub backlogs: store.Table<(Text, Int), Backlog> = store.Table(),
}

pub State is store.Tables

pub const database = saved_state.Database<State>.new()
