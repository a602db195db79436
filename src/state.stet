// The stored data, and the rules that every change to it has to pass.
import json { Json }
import server/saved_state { Tx }
import server/store
import ./access
import ./booking { BucketCount, RestWeeks, Searches }
import ./weeks { Week }

const max_parts = 10_000

pub data PartRecord { added_by: Text }

pub data Settings { buckets: BucketCount, rest_weeks: RestWeeks }
pub Settings is Json

pub type State {
  pub settings: Settings = Settings { buckets: 1_000, rest_weeks: 2 },
  pub parts: store.Table<Text, PartRecord> = store.Table(),

  // The searches that are expected in each week, from all of the buckets together.
  pub forecast: store.Table<Week, Searches> = store.Table(),
}

pub State is store.Tables

pub const database = saved_state.Database<State>.new()

pub State is saved_state.Stored {
  keeps_members = true

  // This runs after every change, whichever route made it. If a rule is broken, nothing is saved.
  fn rules(before: State, after: State, edit tx: Tx) {
    // A new table won't compile until it's listed here.
    State { settings, parts, forecast } = after

    tx.guard_rule("a part stays registered", parts.all_old_rows(before.parts, _ => false))

    is_reviewer = access.is_at_least(tx.role, :reviewer)
    tx.guard_rule(
      "only a reviewer registers a part",
      parts.all_changes(before.parts, (_, _, _) => is_reviewer),
    )

    tx.guard_rule(
      "only a reviewer changes the forecast",
      forecast.all_changes(before.forecast, (_, _, _) => is_reviewer),
    )

    tx.guard_rule(
      "only an admin changes the settings",
      settings == before.settings or access.is_at_least(tx.role, :admin),
    )

    tx.guard_rule(
      "the parts are within their quota",
      parts.size() <= max_parts,
      message: "There are too many parts.",
    )
  }
}
