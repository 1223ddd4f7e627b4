import keys { KeyChecks }
import server/scenarios
import ./factory {
  add_named, add_recipe, carrot, carrot_soup, open_factory, test_keys, with_server,
}
import ./replies { is_conflict }

with scenarios
with Keys, KeyChecks = test_keys()

test "a batch has the recipe in force on its day, in whatever order recipes were entered" {
  with_server(() => {
    plant = open_factory()
    started = ["2027-01-31", "2027-02-01", "2027-05-31", "2027-06-01", "9999-12-31"].map(
      day => plant.start_batch(made_on: day)
    )

    june = add_recipe(carrot_soup, "2027-06-01", [(carrot, 90, 1)])
    _mistyped = add_recipe(carrot_soup, "2027-02-01", [(carrot, 850, 1)])
    february = add_recipe(carrot_soup, "2027-02-01", [(carrot, 85, 1)])
    _ = add_recipe(add_named("/soups", "broth"), "2027-03-01", [(carrot, 5, 1)])

    expect started.map(id => plant.cook.get("/batches/{id}").int_at("recipe_id"))
      == [1, february, february, june, june]
    expect plant.cook.get("/batches?from=2027-02-01&to=2027-06-01").int_at("items.size") == 3
    expect plant.cook.get("/batches?soup_id=2").int_at("items.size") == 0
  })
}

test "no batch is started without a recipe" {
  with_server(() => {
    cook = open_factory().cook
    early = cook.post("/batches", `{"soup_id":1,"made_on":"2026-12-31","planned_tubs":100}`)
    expect is_conflict(early, "no_recipe")
    expect cook.post("/batches", `{"soup_id":9,"made_on":"2027-03-01","planned_tubs":1}`).status()
      == 400

    // The refused batch doesn't turn up once its day has a recipe.
    _ = add_recipe(carrot_soup, "2026-01-01", [(carrot, 90, 1)])
    expect cook.get("/batches").int_at("items.size") == 0
  })
}

test "a packer counts the tubs, and may count again" {
  with_server(() => {
    plant = open_factory()
    id = plant.start_batch()
    expect plant.packer.get("/batches/{id}").json_at("tubs") == "null"
    plant.pack(id, 79)
    plant.pack(id, 97)
    expect plant.packer.get("/batches/{id}").int_at("tubs") == 97
    expect plant.packer.put("/batches/{id}/tubs", `{"tubs":-1}`).status() == 400
    expect plant.packer.put("/batches/99/tubs", `{"tubs":1}`).status() == 404
  })
}

test "a batch can be moved to its right day, if that has a recipe" {
  with_server(() => {
    plant = open_factory()
    june = add_recipe(carrot_soup, "2027-06-01", [(carrot, 90, 1)])
    path = "/batches/{plant.start_batch()}"
    to_june = `{"soup_id":1,"made_on":"2027-06-03","planned_tubs":5}`
    expect plant.cook.put(path, to_june).int_at("recipe_id") == june
    expect plant.cook.put(path, to_june.replace("2027", "2026")).status() == 409
    expect plant.cook.get(path).text_at("made_on") == "2027-06-03"
    expect plant.cook.put("/batches/99", to_june).status() == 404
  })
}
