// The stored data, and the rules that every change to it has to pass.
import server/saved_state { Tx }
import server/store

// The role of the agency's accounts. Families and nannies have role 0.
pub const agency_role = 1

pub type RoundName = Text where 1 <= it.char_count() <= 200

// One pool of families and nannies, who are matched together when it closes.
pub data Round { name: RoundName, closes_at: Moment }

pub type State { pub rounds: store.Table<Text, Round> = store.Table() }
pub State is store.Tables

pub const database = saved_state.Database<State>.new()

pub State is saved_state.Stored {
  keeps_members = true

  fn rules(before: State, after: State, edit tx: Tx) {
    State { rounds } = after  // A new table won't compile until it's listed here.

    by_agency = rounds.all_changes(before.rounds, (id, _, _) => {
      before.rounds.has(id) or tx.role >= agency_role
    })

    tx.guard_rule("only the agency opens a round", by_agency)
  }
}
