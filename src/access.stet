// Who may see what. Handlers look inside a cook's rows only through a Viewer.
import server/http
import server/private_rows { Reader }
import ./kitchen { Kitchen }
import ./state { State }

pub type Coordinator = http.Staff<Text>

// The right to read one cook's rows.
pub check Viewer { reader: Reader }

pub fn viewer_for(caller: http.SignedIn<Text>) -> Viewer {
  claim result.reader.owner == caller.id

  Viewer { reader: private_rows.read_as(caller.id) }
}

// The id of the cook whose rows these are.
pub fn Viewer.cook(self) -> Str { @reader.owner }

pub fn Viewer.kitchen(self, state: State) -> Kitchen? {
  stored = try state.kitchens.get(@cook())
  stored.read(@reader)
}
