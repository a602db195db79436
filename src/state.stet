// The stored data, and the rules that every change to it has to pass.
import server/saved_state { Tx }
import server/store
import ./access

const max_parts = 10_000

pub data PartRecord { added_by: Text }

pub type State { pub parts: store.Table<Text, PartRecord> = store.Table() }
pub State is store.Tables

pub const database = saved_state.Database<State>.new()

pub State is saved_state.Stored {
  keeps_members = true

  // This runs after every change, whichever route made it. If a rule is broken, nothing is saved.
  fn rules(before: State, after: State, edit tx: Tx) {
    // A new table won't compile until it's listed here.
    State { parts } = after

    tx.guard_rule("a part stays registered", parts.all_old_rows(before.parts, _ => false))

    is_reviewer = access.is_at_least(tx.role, :reviewer)
    tx.guard_rule(
      "only a reviewer registers a part",
      parts.all_changes(before.parts, (_, _, _) => is_reviewer),
    )

    tx.guard_rule(
      "the parts are within their quota",
      parts.size() <= max_parts,
      message: "There are too many parts.",
    )
  }
}
