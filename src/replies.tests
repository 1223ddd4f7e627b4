// Reads the server's replies, for all the scenes.
import json { Json }
import server/scenarios { Reply }
import ./amounts { Kg, Percent, Usd }
import ./draw_shares { Share }

pub fn is_conflict(reply: Reply, code: Str) -> Bool {
  reply.status() == 409 and reply.text_at("code") == code
}

// It has to be written just as its type is, so a weight has three places and a cost has two.
pub fn value_at<T: Json + Owned>(reply: Reply, path: Str) -> T {
  value = json.decode<T>(reply.json_at(path))
  expect json.encode(value) == reply.json_at(path)
  value
}

expect json.encode(Kg(1)) == "1.000" and json.encode(Usd(1)) == "1.00"
expect json.encode(Percent(1)) == "1.0"

pub fn kg_at(reply: Reply, path: Str) -> Kg { value_at<Kg>(reply, path) }
pub fn usd_at(reply: Reply, path: Str) -> Usd { value_at<Usd>(reply, path) }

// For the models, which work in floats, and so don't care how many places a number has.
pub fn float_at(reply: Reply, path: Str) -> F64 { json.decode<F64>(reply.json_at(path)) }

// Each share of a draw: its batch, and what it drew, returned and trimmed.
pub fn shares_in(reply: Reply) -> List<(Int, Kg, Kg, Kg?)> {
  value_at<List<Share>>(reply, "shares").map(share => {
    (share.batch_id, Kg(share.drawn_kg), Kg(share.returned_kg), share.trimmed_kg.map(kg => Kg(kg)))
  })
}
