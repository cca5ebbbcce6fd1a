// The coordinator enters recipes.
import error
import json { Json }
import server/http { Request, Response }
import server/verbs { Verbs }
import ./access { Coordinator }
import ./name { Name }
import ./recipe { Recipe }
import ./state { database }

pub fn add_routes(edit router: http.Router<Text>) {
  router.read("GET /recipes", list)
  router.read("GET /recipes/:dish", show)

  // allow(mass-assignment): the coordinator sets every field of a recipe
  router.write("PUT /recipes/:dish", save)
  router.write("DELETE /recipes/:dish", delete)
}

data Dishes is Json { dishes: List<Text> }

fn list(_: Coordinator, request: Request) -> Dishes {
  database.read(request, state => Dishes { dishes: state.recipes.all().keys() })
}

fn show(_: Coordinator, request: Request, dish: Name) -> Recipe {
  database.read(request, state => error.found(state.recipes.get(dish.text())))
}

fn save(caller: Coordinator, request: Request, dish: Name, recipe: Recipe) -> Response {
  if not recipe.optional.all(name => recipe.has(name)) {
    fail error.with_field(error.bad_request("no step adds this optional ingredient"), "optional")
  }

  database.write(request, caller, (state, _) => {
    state.recipes.put(dish.text(), recipe)
    http.json_of(200, recipe)
  })
}

fn delete(caller: Coordinator, request: Request, dish: Name) -> Response {
  database.write(request, caller, (state, _) => {
    if not state.recipes.has(dish.text()) { fail error.not_found() }
    state.recipes.remove(dish.text())
    http.empty(204)
  })
}
