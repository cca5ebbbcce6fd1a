// Each cook lists her burners and pots.
import error
import server/http { Request, Response, SignedIn }
import server/private_rows { Private }
import server/verbs { Verbs }
import ./access
import ./kitchen { Kitchen }
import ./state { database }

pub fn add_routes(edit router: http.Router<Text>) {
  router.read("GET /kitchen", show)

  // allow(mass-assignment): a cook sets every field of her kitchen
  router.write("PUT /kitchen", save)
}

fn show(caller: SignedIn<Text>, request: Request) -> Kitchen {
  database.read(request, state => error.found(access.viewer_for(caller).kitchen(state)))
}

fn save(caller: SignedIn<Text>, request: Request, kitchen: Kitchen) -> Response {
  database.write(request, caller, (state, tx) => {
    state.kitchens.put(tx.user_id, Private(tx.user_id, kitchen))
    http.json_of(200, kitchen)
  })
}
