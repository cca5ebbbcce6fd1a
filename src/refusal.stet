// Why a request can't be done as things stand, in words that a cook can act on.
import error
import json { Json }
import server/http

pub type Reason =
  | no_recipe
  | not_optional
  | unknown_ingredient
  | ingredient_replaced
  | similar_ingredient
  | too_many_tasks
  | no_kitchen
  | no_burner
  | no_pot
  | cooking_began
  | other_day
  | not_ready
  | in_use
  | not_running
  | not_done
  | moved_on
  | has_orders

pub data Refusal { reason: Reason, message: Text }

// Runs `work`, and turns a Refusal into a 409.
pub fn as_conflict<T: Owned>(work: fn() -> T fails Refusal | error.Error) -> T {
  work() catch Refusal(refusal) {
    values: List<(Text, Text)> = [("error", refusal.reason.name), ("message", refusal.message)]
    fail error.with_sentence(error.conflict(), `{error}: {message}`, values)
  }
}

data Body is Json { error: Text, message: Text }

// Makes the response for every failure. A Refusal's message may quote a request, so it travels
// apart from the error's own message, which is logged.
pub fn respond(request: http.Request, failure: error.Error) -> http.Response {
  if failure.sentence() is some((_, [("error", code), ("message", message)])) {
    return http.json(failure.status, json.encode(Body { error: code, message }))
  }

  http.coded_errors(request, failure)
}
