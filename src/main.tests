import server/scenarios { anonymous }
import ./factory { controller, hire, test_keys, with_server }

with scenarios
with Keys, KeyChecks = test_keys()

test "only the controller hands out tokens, and a new token ends the last one" {
  with_server(() => {
    ann = hire("ann", :cook)
    expect controller().get("/accounts").text_at("items.1.role") == "cook"
    expect ann.post("/accounts/2/token", "").status() == 403
    expect controller().post("/accounts/2/token", "").status() == 201
    expect ann.post("/accounts/2/token", "").status() == 401
  })
}
