// The coordinator's view of all the cooks.
import error
import json { Json }
import time { Date }
import server/http { Request, Response }
import server/members
import server/verbs { Verbs }
import ./access { Coordinator }
import ./guide { Guide }
import ./local_time
import ./outlook { Outlook }
import ./refusal { Refusal }
import ./state { database, State }

pub fn add_routes(edit router: http.Router<Text>) {
  router.read("GET /cooks", list)
  router.write("DELETE /cooks/:cook", remove)
  router.read("GET /overview/:date", overview)
  members.on_removed(edit router, database, State.remove_member)
}

// `from` is the `next` of the page before.
data Paging is http.Query { from: Text = "" }

const page_size = 20

data Cook { name: Text, has_kitchen: Bool }
data Cooks is Json { cooks: List<Cook>, next: Text? }

fn list(_: Coordinator, paging: Paging) -> Cooks {
  page = database.members().list(paging.from, page_size)
  state = database.state()
  cooks =
    page.items.map(member => Cook { name: member.name, has_kitchen: state.kitchens.has(member.id) })
  Cooks { cooks, next: page.next }
}

fn remove(caller: Coordinator, request: Request, cook: Str) -> Response {
  database.write(request, caller, (state, tx) => refusal.as_conflict(() => {
    member = error.found(tx.members.any_by_name(cook))
    if member.id == tx.user_id { fail error.forbidden("the coordinator can't remove herself") }

    // This refuses anyone whom she doesn't outrank. It's undone if the request then fails.
    members.remove_account(edit tx, member.id, members.as_staff(caller), database)

    coming = state.days.all().under(member.id).from((member.id, local_time.date_at(tx.now)))
    if coming.limit(1).keys() is [(_, date)] {
      fail Refusal { reason: :has_orders, message: "She has orders for {date}. Move them first." }
    }

    http.empty(204)
  }))
}

// A cook has a `problem` in place of an `outlook` if her day can no longer be planned.
// `waiting_for` is the unfinished day that keeps her from starting this one.
data CookOutlook {
  cook: Text,
  outlook: Outlook? = none,
  waiting_for: Date? = none,
  problem: Text? = none,
}

data Overview is Json { cooks: List<CookOutlook>, next: Text? }

fn overview(caller: Coordinator, request: Request, date: Date, paging: Paging) -> Overview {
  now = Clock.now()
  accounts = database.members()
  database.read(request, state => {
    days = state.days.all_with_key(it => it.date, date)
    page = days.page(paging.from, page_size, ((id, _), _) => {
      // A cook who was just removed may have days that aren't deleted yet.
      member = try accounts.get(id)
      guide = Guide(state, access.overseer_for(caller, id), date, now) catch Refusal(refusal) {
        return CookOutlook { cook: member.name, problem: refusal.message }
      }

      CookOutlook { cook: member.name, outlook: outlook.of(guide), waiting_for: guide.waiting_for }
    })

    Overview { cooks: page.items, next: page.next }
  })
}
