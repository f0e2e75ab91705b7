// What the server remembers of a run, so that it can carry on after an interruption.
import server/rules
import server/saved_state
import server/store
import /share/trees { Node, Tree }

pub type Journal { listing: store.Table<Text, Node> = store.Table() }

pub Journal is store.Tables

pub Journal is saved_state.Stored {
  fn rules(_before: Journal, _after: Journal, edit _tx: saved_state.Tx) {}
}

pub const database = saved_state.Database<Journal>.new()

pub fn record(listing: Tree) {
  database.change(rules.no_caller(), (journal, _) => {
    journal.listing.clear()
    for path, node in listing { journal.listing.insert(path, node) }
  })
}
