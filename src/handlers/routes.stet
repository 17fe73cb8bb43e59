// The handlers for routes and their tests.
import json { Json }
import server/http { Request, Response, SignedIn }
import server/verbs { Verbs }
import ../access
import ../kit { Label }
import ../layout { Layout }
import ../route { Pieces, Route, Status }
import ../state { database }
import ./limits

pub fn add_handlers(edit router: http.Router<Text>) {
  router.write("PUT /competitions/:id/rounds/:name/routes/:route", set)
  router.write("DELETE /competitions/:id/rounds/:name/routes/:route", delete)
  router.with(limits.whole_wall, group => {
    group.write("POST /competitions/:id/rounds/:name/routes/:route/tests", record_test)
  })
}

pub data RouteView is Json { pieces: List<Label>, status: Status }

pub fn view_of(route: Route) -> RouteView {
  RouteView { pieces: route.pieces, status: route.status }
}

// `was` is the list that the tablet last saw.
data NewRoute is Json { pieces: Pieces, was: List<Label>? }

fn set(
  caller: SignedIn<Text>,
  request: Request,
  id: Str,
  name: Str,
  route: Label,
  new: NewRoute,
) -> Response {
  database.write(request, caller, (state, tx) => {
    view = access.writer_for(state, tx, id).edit_round(edit state, name, (round, kit) => {
      round.set_route(kit, route, new.pieces, new.was)
      view_of(round.routes[route])
    })

    http.json_of(200, view)
  })
}

fn delete(caller: SignedIn<Text>, request: Request, id: Str, name: Str, route: Label) -> Response {
  database.write(request, caller, (state, tx) => {
    access.writer_for(state, tx, id)
      .edit_round(edit state, name, (round, _) => round.remove_route(route))
    http.empty(204)
  })
}

// The route and the wall, as the tester's tablet had them.
data Report is Json { pieces: Pieces, placements: Layout }

fn record_test(
  caller: SignedIn<Text>,
  request: Request,
  id: Str,
  name: Str,
  route: Label,
  report: Report,
) -> Response {
  database.write(request, caller, (state, tx) => {
    view = access.writer_for(state, tx, id).edit_round(edit state, name, (round, kit) => {
      round.record_test(kit, route, report.pieces, report.placements, access.stamp(tx))
      view_of(round.routes[route])
    })

    http.json_of(200, view)
  })
}
