import keys { KeyChecks }
import tasks
import server/scenarios { Reply }
import ./factory {
  add_named, add_recipe, carrot, cream, open_factory, parsnip, test_keys, with_server,
}
import ./replies { is_conflict, shares_in }

with scenarios
with Keys, KeyChecks = test_keys()

fn drawn(reply: Reply) -> List<Kg> { shares_in(reply).map(((_, kg, _, _)) => kg) }

test "a shared draw is assigned by what each batch's recipe calls for" {
  with_server(() => {
    plant = open_factory()
    broth = add_named("/soups", "broth")
    _ = add_recipe(broth, "2027-01-01", [(carrot, 10, 1)])

    // These need 80, 40 and 30 kg of carrots.
    all = [plant.start_batch(100), plant.start_batch(50), plant.start_batch(300, soup_id: broth)]
    carrots = plant.receive(carrot, 500, 500)
    expect drawn(plant.draw(carrots, 165, all)) == [88, 44, 33]
    expect drawn(plant.draw(carrots, 1, all.reversed())) == [0.533, 0.267, 0.2]
    expect drawn(plant.cook.get("/draws/1")) == [88, 44, 33]
    expect plant.on_shelf(carrots) == 334

    // No recipe has parsnips, and only one has cream.
    expect drawn(plant.draw(plant.receive(parsnip, 9, 9), 9, all)) == [2, 1, 6]
    creams = plant.receive(cream, 9, 9)
    expect is_conflict(plant.draw(creams, 9, all), "not_in_every_recipe")
    expect plant.on_shelf(creams) == 9
  })
}

test "a draw needs known batches, and goods on the shelf" {
  with_server(() => {
    plant = open_factory()
    (carrots, batch) = (plant.receive(carrot, 10, 10), plant.start_batch())
    expect plant.draw(carrots, 1, []).status() == 400
    expect plant.draw(carrots, 1, [batch, batch]).status() == 400
    expect plant.draw(carrots, 1, [batch, 99]).status() == 400
    expect plant.draw(carrots, 0, [batch]).status() == 400
    expect plant.draw(99, 1, [batch]).status() == 400
    expect is_conflict(plant.draw(carrots, 10.001, [batch]), "not_on_shelf")
    expect plant.draw(carrots, 10, [batch]).status() == 201
    expect plant.cook.get("/receipts?in_stock=true").int_at("items.size") == 0
  })
}

test "cooks who draw at once don't take more than there is" {
  with_server(() => {
    plant = open_factory()
    (carrots, batch) = (plant.receive(carrot, 100, 100), plant.start_batch())
    statuses = tasks.map_index(5, _ => plant.draw(carrots, 30, [batch]).status())
    expect statuses.sorted() == [201, 201, 201, 409, 409]
    expect plant.on_shelf(carrots) == 10
  })
}

test "a draw that is retried under its key is made once, whatever fails" {
  set_time_limit(5m)
  with_server(() => {
    var plant = open_factory()
    (carrots, batch) = (plant.receive(carrot, 100, 100), plant.start_batch())
    plant.cook = plant.cook.with_header("idempotency-key", "first sack")
    _ = simulate(() => plant.draw(carrots, 30, [batch]))
    expect plant.draw(carrots, 30, [batch]).status() == 201
    expect plant.on_shelf(carrots) == 70
  })
}

fn returned(reply: Reply) -> List<Kg> { shares_in(reply).map(((_, _, kg, _)) => kg) }

test "a return is credited to the batch that it names, or else to all by what they hold" {
  with_server(() => {
    plant = open_factory()
    (large, small, other) = (plant.start_batch(200), plant.start_batch(100), plant.start_batch())
    carrots = plant.receive(carrot, 100, 100)
    draw = plant.draw(carrots, 90, [large, small]).int_at("id")

    expect returned(plant.put_back(draw, 9)) == [6, 3]
    expect is_conflict(plant.put_back(draw, 27.001, small), "more_than_drawn")
    expect returned(plant.put_back(draw, 27, small)) == [6, 30]
    expect returned(plant.put_back(draw, 4)) == [10, 30]
    expect plant.on_shelf(carrots) == 50

    expect is_conflict(plant.put_back(draw, 50.001), "more_than_drawn")
    expect plant.put_back(draw, 1, other).status() == 400
    expect plant.put_back(draw, -1).status() == 400
    expect plant.put_back(99, 1).status() == 404
  })
}

test "cooks who return at once don't put back more than was drawn" {
  with_server(() => {
    plant = open_factory()
    (carrots, batch) = (plant.receive(carrot, 100, 100), plant.start_batch())
    _ = plant.draw(carrots, 50, [batch])
    draw = plant.draw(carrots, 25, [batch]).int_at("id")
    statuses = tasks.map_index(4, _ => plant.put_back(draw, 10).status())
    expect statuses.sorted() == [201, 201, 409, 409]
    expect plant.on_shelf(carrots) == 45
  })
}

test "a return that is retried under its key is credited once, whatever fails" {
  set_time_limit(5m)
  with_server(() => {
    var plant = open_factory()
    (carrots, both) = (plant.receive(carrot, 100, 100), [plant.start_batch(), plant.start_batch()])
    draw = plant.draw(carrots, 60, both).int_at("id")
    plant.cook = plant.cook.with_header("idempotency-key", "half a sack")
    _ = simulate(() => plant.put_back(draw, 10))
    expect plant.put_back(draw, 10).status() == 201
    expect returned(plant.cook.get("/draws/{draw}")) == [5, 5]
    expect plant.on_shelf(carrots) == 50
  })
}
