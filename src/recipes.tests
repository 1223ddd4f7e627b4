import keys { KeyChecks }
import server/scenarios { Reply }
import ./amounts { Percent }
import ./factory { controller, open_factory, test_keys, with_server }
import ./replies { value_at }

with scenarios
with Keys, KeyChecks = test_keys()

fn post_recipe(lines: Str, from: Str = "2027-02-01", soup_id: Int = 1) -> Reply {
  controller().post(
    "/recipes",
    """
      \{"soup_id":{soup_id},"effective_from":"{from}","tubs":10,"lines":[{lines}]}
      """,
  )
}

const carrots: Str = `{"ingredient_id":1,"kg":8.125,"price_per_kg":1.0525,"trim_percent":12.5}`

test "a recipe reads back exactly" {
  with_server(() => {
    _ = open_factory()
    id = post_recipe(carrots).int_at("id")
    expect controller().get("/recipes/{id}").json_at("lines") == "[{carrots}]"
    expect controller().get("/recipes/{id}").text_at("effective_from") == "2027-02-01"
    expect controller().get("/recipes?soup_id=1").int_at("items.size") == 2
    expect controller().get("/recipes?soup_id=2").int_at("items.size") == 0
    expect controller().get("/recipes/99").status() == 404
  })
}

test "a line's trim_percent is 0 unless it's given, and may be as much as 90" {
  with_server(() => {
    _ = open_factory()
    id = post_recipe("""
      \{"ingredient_id":1,"kg":1,"price_per_kg":1},
      \{"ingredient_id":2,"kg":1,"price_per_kg":1,"trim_percent":90}
      """)
      .int_at("id")
    shown = controller().get("/recipes/{id}")
    expect [0, 1].map(at => value_at<Percent>(shown, "lines.{at}.trim_percent")) == [0, 90]
  })
}

test "a recipe that makes no sense is refused" {
  with_server(() => {
    _ = open_factory()
    for lines in [
      "",
      "{carrots},{carrots}",
      `{"ingredient_id":99,"kg":1,"price_per_kg":1}`,
      `{"ingredient_id":1,"kg":0,"price_per_kg":1}`,
      `{"ingredient_id":1,"kg":1.0001,"price_per_kg":1}`,
      `{"ingredient_id":1,"kg":1,"price_per_kg":-1}`,
      `{"ingredient_id":1,"kg":1000.001,"price_per_kg":1}`,
      `{"ingredient_id":1,"kg":1,"price_per_kg":1,"trim_percent":90.1}`,
      `{"ingredient_id":1,"kg":1,"price_per_kg":1,"trim_percent":-1}`,
      `{"ingredient_id":1,"kg":1,"price_per_kg":1,"trim_percent":20.05}`,
    ] {
      expect post_recipe(lines).status() == 400
    }

    expect post_recipe(carrots, soup_id: 99).status() == 400
    expect post_recipe(carrots, from: "0000-01-01").status() == 400
    expect controller().get("/recipes").int_at("items.size") == 1
  })
}
