// A change that waited for its ship's lock would hold one of the database's connections, and a
// burst of them could take all of those from other ships. So each ship's changes queue here first.
import error
import server/http
import server/slots
import ./access

// A request is given up after this long in any case.
const longest_wait = 30s

// Requests are refused in the usual order.
pub data ByShip { max_body: Size }

pub ByShip is http.Order<Text> {
  fn answer(self, edit arrived: http.Arrived<Text>, steps: http.OrderSteps<Text>) -> http.Response {
    arrived.require_path()
    route = arrived.require_route()
    ship_id = ship_to_change(edit arrived, route) else return arrived.run(steps, route)

    // A slow sender mustn't hold up the queue. If the body is refused, `run` says so.
    arrived.read_body(steps, @max_body) catch _ {}
    slots.run_when_free("ship {ship_id}", () => 1, longest_wait, () => arrived.run(steps, route))
      else fail error.unavailable(code: "busy")
  }
}

fn ship_to_change(edit arrived: http.Arrived<Text>, route: http.Match) -> Int? {
  if not route.writes or arrived.caller() is none { return none }
  (_, id) = try arrived.values(route).first()
  access.ship_of(try arrived.pattern(route).split('/').get(1), try id.to_int())
}
