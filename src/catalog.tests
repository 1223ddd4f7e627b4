import keys { KeyChecks }
import server/scenarios { anonymous }
import ./factory { controller, hire, test_keys, with_server }

with scenarios
with Keys, KeyChecks = test_keys()

test "a name is taken once in each list" {
  with_server(() => {
    for path in ["/ingredients", "/soups", "/suppliers"] {
      expect controller().post(path, `{"name":"carrot"}`).status() == 201
      expect controller().post(path, `{"name":"carrot"}`).status() == 409
      expect controller().post(path, `{"name":" "}`).status() == 400
      expect controller().get(path).json_at("items") == `[{"id":1,"name":"carrot"}]`
      expect anonymous().get(path).status() == 401
    }
  })
}

test "a buyer adds suppliers, and a cook doesn't" {
  with_server(() => {
    expect hire("bea", :buyer).post("/suppliers", `{"name":"Dale"}`).status() == 201
    expect hire("cal", :cook).post("/suppliers", `{"name":"Fen"}`).status() == 403
  })
}
