// The stored data, and the rules that it follows. Rows are kept in memory, and each change is
// synced to a log on disk before its response is sent.
import server/saved_state { Tx }
import server/store
import ./grid { Grid }

pub type MosaicName = Text where 1 <= it.size <= 200

pub data Mosaic { name: MosaicName, grid: Grid }

pub type State { pub mosaics: store.Table<Text, Mosaic> = store.Table() }
pub State is store.Tables

pub const database = saved_state.Database<State>.new()

pub State is saved_state.Stored {
  keeps_members = true

  // This runs after every change, whichever route or job made it. If a rule is broken, nothing is
  // saved.
  fn rules(before: State, after: State, edit tx: Tx) {
    State { mosaics } = after  // A new table won't compile until it's listed here.

    // Cells are stored by number, so they would move if their grid did.
    grids_are_fixed = mosaics.all_changes(before.mosaics, (_, was, now) => {
      was is none or was?.grid == now?.grid
    })

    tx.guard_rule("a mosaic keeps its grid", grids_are_fixed)
  }
}
