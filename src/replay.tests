import keys { KeyChecks }
import tasks
import server/scenarios
import server/test_db
import ./scene {
  admin, balance_of, cement, created, deliver, inject, kg_at, steel, vent, with_site,
}

with scenarios
with Keys, KeyChecks = scene.server_keys()

fn checkpoint_slots() -> Text {
  test_db.rows("select slot from checkpoint order by at, slot")
    .map(found => found[0] else "null")
    .join(" ")
}

test "a late entry replaces the checkpoints after it, and keeps those before" {
  with_site(() => {
    for day in ["01-01", "01-02", "01-04", "01-05"] { _ = created(deliver(day, cement, 100)) }
    expect checkpoint_slots() == "2 4"

    _ = created(deliver("01-03", steel, 100))
    expect checkpoint_slots() == "2 3"
    expect kg_at(admin().get("/balance"), "received.co2_kg") == 500
  })
}

test "a late outflow replaces the checkpoints after it, unless it's refused" {
  with_site(() => {
    for day in ["01-01", "01-02", "01-04", "01-05", "01-06"] {
      _ = created(deliver(day, cement, 100))
    }

    expect vent("01-03", 201).status() == 409 and checkpoint_slots() == "2 4"
    _ = created(vent("01-03", 200))
    expect checkpoint_slots() == "2 3 5"
    expect kg_at(admin().get("/balance"), "in_tanks.co2_kg") == 300
  })
}

test "entries that are made at once all count, in the order of their times" {
  with_site(() => {
    _ = created(deliver("01-01", cement, 1000))
    _ = tasks.map_index(4, i => created(match i {
      0 => vent("01-05", 100)
      1 => deliver("01-04", steel, 500)
      2 => inject("01-03", 400)
      else => vent("01-02", 100)
    }))

    expect kg_at(balance_of(cement), "lost.co2_kg") == 150
    expect kg_at(balance_of(cement), "injected.co2_kg") == 400
    expect kg_at(balance_of(steel), "lost.co2_kg") == 50
  })
}
