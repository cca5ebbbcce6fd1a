// Who may see what. Handlers look inside a cook's rows only through a Viewer.
import error
import time { Date }
import server/http
import server/members { Members }
import server/private_rows { Reader }
import server/saved_state { Tx }
import ./day { Day }
import ./kitchen { Kitchen }
import ./state { State, coordinator_role }

pub type Coordinator = http.Staff<Text>

// Each new coordinator outranks all the earlier ones, which is what lets her remove them.
pub fn next_coordinator_role(accounts: Members) -> Int {
  accounts.list().items.map(member => member.role + 1).max() else coordinator_role
}

// The right to read one cook's rows.
pub check Viewer { reader: Reader }

pub fn viewer_for(caller: http.SignedIn<Text>) -> Viewer {
  claim result.reader.owner == caller.id

  Viewer { reader: private_rows.read_as(caller.id) }
}

// For use inside a change, which knows who it's made for.
pub fn writer_for(tx: Tx) -> Viewer {
  claim result.reader.owner == tx.user_id

  Viewer { reader: private_rows.read_as(tx.user_id) }
}

// The coordinator may read any cook's rows.
pub fn overseer_for(_coordinator: Coordinator, cook: Str) -> Viewer {
  Viewer { reader: private_rows.read_as(cook) }
}

// The id of the cook whose rows these are.
pub fn Viewer.cook(self) -> Str { @reader.owner }

pub fn Viewer.kitchen(self, state: State) -> Kitchen? {
  stored = try state.kitchens.get(@cook())
  stored.read(@reader)
}

pub fn Viewer.find_day(self, state: State, date: Date) -> Day? {
  claim if result is some(day) {
    state.day_at((@cook(), date)) is some(it) and identical(it, day)
  }

  stored = try state.days.get((@cook(), date))
  stored.read(@reader)
}

// Fails with 404 if the cook has no orders for that date.
pub fn Viewer.day(self, state: State, date: Date) -> Day { error.found(@find_day(state, date)) }
