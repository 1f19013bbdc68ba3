// Writes while the network, the database and the server fail.
import keys { KeyChecks }
import server/scenarios
import ./scene { admin, cement, created, kg_at, with_site }

with scenarios
with Keys, KeyChecks = scene.server_keys()

test "whatever fails, a correction is saved with its recalculation or not at all" {
  set_time_limit(5m)
  with_site(() => {
    scene.store_some()
    _ = simulate(() => scene.correct(scene.well_meter, "01-01", "02-01", 0.9))
    is_saved = admin().get("/corrections").int_at("items.size") > 0
    expect kg_at(scene.balance_of(cement), "net_stored_kg") == if is_saved { 270 } else { 300 }
  })
}

test "a retry under the same key doesn't vent or certify twice, even if a reply is lost" {
  set_time_limit(5m)
  with_site(() => {
    scene.store_some()
    for (key, path, body) in [
      ("a", "/vents", `{"at":"2027-01-05T00:00:00Z","kg":50,"from_id":3}`),
      ("b", "/statements", `{"customer_id":1}`),
    ] {
      client = admin().with_header("idempotency-key", key)
      _ = simulate(only: [:lost_reply], () => client.post(path, body))
      _ = created(client.post(path, body))
    }

    listed = admin().get("/statements")
    expect listed.int_at("items.size") == 1 and kg_at(listed, "items.0.certified_kg") == 270
  })
}
