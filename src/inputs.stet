// The library ignores a query's unknown names, and a body that no handler reads. These refuse them,
// since whoever sent one meant something by it.
import error
import json { Json }
import url
import server/http

// What each read takes in its query, which its handler's inputs have to read. A write takes none.
table query_names(pattern: Str) -> List<Text> {
  "/accounts" or "/ingredients" or "/soups" or "/suppliers" => ["after", "limit"]
  "/recipes"                           => ["soup_id", "after", "limit"]
  "/receipts"                          => ["ingredient_id", "supplier_id", "in_stock", "after", "limit"]
  "/draws"                             => ["batch_id", "receipt_id", "after", "limit"]
  "/batches" or "/costs"               => ["soup_id", "from", "to", "after", "limit"]
  "/costs/total" or "/supplier-yields" => ["soup_id", "from", "to"]
  else                                 => []
}

// The usual order of refusals, and then the query's names. A health check never comes here.
pub data KnownQueriesOnly {}

pub KnownQueriesOnly is http.Order<Text> {
  fn answer(self, edit arrived: http.Arrived<Text>, steps: http.OrderSteps<Text>) -> http.Response {
    arrived.require_path()
    route = arrived.require_route()
    arrived.require_caller()

    known = if route.writes { [] } else { query_names(arrived.pattern(route)) }
    (_, query) = arrived.request().target().cut('?')
    if url.parse_query(query else "").first_where(param => not known.has(param.name))
        is some(param) {
      fail error.with_field(error.bad_request("isn't a parameter of this route"), param.name)
    }

    arrived.run(steps, route)
  }
}

data NoFields is Json {}

// The input of a write that takes no body. It may still be sent `{}`.
pub type NoBody = http.Body where is_empty(it.bytes)

fn is_empty(body: [u8]) -> Bool {
  if body.is_empty() { return true }
  _ = json.decode_strict<NoFields>(body) catch _ { return false }
  true
}
