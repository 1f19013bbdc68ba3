import json
import keys { KeyChecks }
import tasks
import server/scenarios { Reply }
import ./scene {
  admin, cement, created, deliver, emit, inject, main_tank, spare_tank, steel, transfer, vent, well,
  with_site,
}

with scenarios
with Keys, KeyChecks = scene.server_keys()

test "entries are listed in the order of their times, and a customer sees only its deliveries" {
  with_site(() => {
    _ = created(deliver("01-02", steel, 400, purity: 0.9))
    _ = created(deliver("01-01", cement, 600))
    _ = created(transfer("01-03", 100, main_tank, spare_tank))
    _ = created(inject("01-04", 500))
    _ = created(vent("01-05", 10))
    _ = created(vent("01-06", 10, from: well))
    _ = created(emit("01-07", 10))

    listed = admin().get("/entries")
    kinds = List.filled_by(7, i => listed.text_at("items.{i}.kind"))
    expect kinds.join(" ") == "delivery delivery transfer injection vent leak emission"
    expect listed.int_at("items.0.customer_id") == cement

    period = "from={scene.start_of("01-03")}&until={scene.start_of("01-05")}"
    expect admin().get("/entries?{period}").int_at("items.size") == 2
    expect admin().get("/entries?kind=delivery&meter_id=2").int_at("items.size") == 1

    own = scene.add_account("ann", :customer, steel).get("/entries")
    expect own.int_at("items.size") == 1 and own.text_at("items.0.purity") == "0.900000"
  })
}

const monitoring: List<Text> = ["/emissions", "/stocktakes"]

test "every kind of entry is saved with all that was sent, and with who sent it" {
  with_site(() => {
    (operator, monitor) = (scene.add_account("bo", :operator), scene.add_account("cy", :monitor))
    for i, (path, fields) in [
      ("/deliveries", `"kg":9.001,"purity":0.987654,"meter_id":4,"customer_id":2,"to_id":1`),
      ("/transfers", `"kg":8.001,"meter_id":3,"from_id":1,"to_id":2`),
      ("/injections", `"kg":7.001,"meter_id":1,"from_id":2,"to_id":3`),
      ("/vents", `"kg":0.501,"meter_id":4,"from_id":2`),
      ("/vents", `"kg":0.401,"meter_id":2,"from_id":3`),
      ("/emissions", `"kg":5.001`),
      ("/stocktakes", `"kg":0.301,"tolerance_kg":0.201,"meter_id":3,"from_id":2`),
    ] {
      (client, account_id) = if monitoring.has(path) { (monitor, 3) } else { (operator, 2) }
      sent = `"at":"2027-01-0` + "{i + 1}" + `T01:02:03.456789Z",` + fields + `,"note":"checked"`
      _ = created(client.post(path, "\{{sent}}"))

      saved = admin().get("/entries")
      expect saved.json_at("items.{i}").contains(sent)
      expect saved.int_at("items.{i}.entered_by") == account_id
    }
  })
}

test "an entry that can't be true is refused" {
  with_site(() => {
    expect deliver("01-01", cement, -1).text_at("field") == "kg"
    expect deliver("01-01", cement, 1_000_000_001).text_at("field") == "kg"
    expect deliver("03-02", cement, 1).text_at("field") == "at"
    expect deliver("01-01", 9, 1).text_at("field") == "customer_id"
    expect deliver("01-01", cement, 1, tank: well).text_at("field") == "to_id"
    expect transfer("01-01", 1, main_tank, main_tank).text_at("field") == "to_id"
    expect transfer("01-01", 1, main_tank, well).text_at("field") == "to_id"
    expect transfer("01-01", 1, well, main_tank).text_at("field") == "from_id"
    expect inject("01-01", 1, to: spare_tank).text_at("field") == "to_id"
    expect inject("01-01", 1, from: well).text_at("field") == "from_id"
    expect vent("01-01", 1, from: 9).text_at("field") == "from_id"
    expect vent("01-01", 1, meter_id: 9).text_at("field") == "meter_id"

    delivery =
      `{"at":"2027-01-01T00:00:00Z","kg":1,"purity":0.9,"meter_id":1,"customer_id":1,"to_id":1}`
    expect admin().post("/deliveries", delivery.replace("0.9", "90")).text_at("field") == "purity"
    expect admin().post("/deliveries", delivery.replace(`ter_id":1`, `ter_id":9`)).text_at("field")
      == "meter_id"
    expect admin().get("/entries").int_at("items.size") == 0
  })
}

test "a refusal names its field once" {
  with_site(() => {
    expect deliver("03-02", cement, 1).text_at("error") == "at: is in the future"
    expect deliver("01-01", cement, 1, tank: well).text_at("error") == "to_id: isn't a tank"
  })
}

test "an entry can be dated now, but not a second later" {
  with_site(() => {
    ahead = json.object().put("at", Clock.now() + 1s).put("kg", 1).finish()
    expect admin().post("/emissions", ahead).text_at("field") == "at"
    _ = created(
      admin().post("/emissions", json.object().put("at", Clock.now()).put("kg", 1).finish())
    )
  })
}

test "a meter's reading is entered once" {
  with_site(() => {
    _ = created(deliver("01-01", cement, 600))
    expect deliver("01-01", cement, 600).text_at("code") == "already_entered"
  })
}

test "an emission that's sent twice counts twice, unless both have the same key" {
  with_site(() => {
    expect created(emit("2026-01-01", 5)) != created(emit("2026-01-01", 5))
    expect scene.kg_at(admin().get("/balance"), "emissions_kg") == 10

    keyed = admin().with_header("idempotency-key", "a")
    body = scene.entry_on("2026-01-01", 5).finish()
    expect created(keyed.post("/emissions", body)) == created(keyed.post("/emissions", body))
    expect scene.kg_at(admin().get("/balance"), "emissions_kg") == 15
  })
}

test "operators enter gas, and the monitoring team enters emissions and stocktakes" {
  with_site(() => {
    for role in access.Role.all {
      client = scene.add_account(role.name, role, if role == :customer { cement } else { none })
      for path in [
        "/deliveries", "/transfers", "/injections", "/vents", "/emissions", "/stocktakes",
      ] {
        owner: access.Role = if monitoring.has(path) { :monitor } else { :operator }
        expect client.post(path, `{}`).status()
          == if role == owner or role == :admin { 400 } else { 403 }
      }
    }
  })
}

test "an outflow is refused if it, or a later one, would take more than was there" {
  with_site(() => {
    _ = created(deliver("01-02", cement, 600))
    _ = created(inject("01-04", 550))
    expect vent("01-01", 1).text_at("code") == "shortfall"
    expect vent("01-03", 60).text_at("error").contains("10.000 kg")
    expect inject("01-05", 50.001).text_at("code") == "shortfall"
    expect vent("01-05", 551, from: well).text_at("code") == "shortfall"
    expect admin().get("/entries").int_at("items.size") == 2
    _ = created(inject("01-05", 50))
  })
}

test "an operator can insist on an outflow, and what wasn't there is nobody's" {
  with_site(() => {
    _ = created(deliver("01-01", cement, 600))
    body = `{"at":"2027-01-03T00:00:00Z","kg":610,"meter_id":3,"from_id":1,"to_id":3}`
    _ = created(admin().post("/injections?allow_shortfall=true", body))
    expect scene.kg_at(admin().get("/balance"), "injected.co2_kg") == 600
    expect scene.kg_at(admin().get("/equipment/{main_tank}/contents"), "shortfall_kg") == 10

    // An old shortfall doesn't stop an outflow that's covered.
    _ = created(deliver("01-04", cement, 5))
    _ = created(vent("01-05", 5))

    // This would mend the main tank's shortfall, but only by making one in the spare.
    _ = created(deliver("01-01", steel, 5, tank: spare_tank))
    _ = created(vent("01-06", 5, from: spare_tank))
    expect transfer("01-02", 5, spare_tank, main_tank).text_at("code") == "shortfall"

    _ = created(deliver("01-02", steel, 10))
    expect scene.kg_at(admin().get("/balance"), "shortfall_kg") == 0
  })
}

fn is_short_by(reply: Reply, kg: Str) -> Bool {
  reply.status() == 409
    and reply.text_at("code") == "shortfall"
    and reply.text_at("error") == "the meters would then have taken {kg} kg more than was there"
}

test "an outflow's shortfall isn't excused by a later one that shrinks" {
  with_site(() => {
    _ = created(deliver("2026-01-01", cement, 100))
    _ = created(deliver("2026-01-03", cement, 1000))
    _ = created(inject("2026-01-05", 1000))
    _ = created(scene.stocktake("2026-01-04", 950, tolerance: 50))

    expect is_short_by(inject("2026-01-02", 140), "40.000")
    expect is_short_by(vent("2026-01-02", 140), "40.000")
    expect is_short_by(transfer("2026-01-02", 140, main_tank, spare_tank), "40.000")
    expect is_short_by(inject("2026-01-02", 160), "60.000")
    expect scene.each_customers("net_stored_kg") == [950]

    at_noon = `{"at":"2026-01-02T12:00:00Z","kg":40,"meter_id":3,"from_id":1,"to_id":3}`
    _ = created(admin().post("/injections", at_noon))
    expect scene.each_customers("net_stored_kg") == [990]
    expect is_short_by(inject("2026-01-02", 100), "40.000")
    _ = created(inject("2026-01-02", 100, insists: true))
    expect scene.each_customers("net_stored_kg") == [1100]
  })
}

test "an outflow can't move a shortfall to another outflow from the same tank" {
  with_site(() => {
    _ = created(deliver("2026-01-01", cement, 60))
    _ = created(vent("2026-01-03", 60))
    _ = created(transfer("2026-01-04", 60, spare_tank, main_tank, insists: true))
    _ = created(inject("2026-01-05", 60, insists: true))

    expect is_short_by(transfer("2026-01-02", 60, main_tank, spare_tank), "60.000")
    expect scene.each_customers("lost.co2_kg") == [60]
    expect scene.each_customers("net_stored_kg") == [0]
  })
}

test "when two operators inject the same gas at once, one is refused" {
  with_site(() => {
    _ = created(deliver("01-01", cement, 600))
    statuses = tasks.map_index(2, i => inject("01-0{i + 2}", 400).status())
    expect statuses.sorted() == [201, 409]
  })
}

test "a voided entry stays in the journal, stops counting, and can be entered again" {
  with_site(() => {
    scene.store_some()
    expect scene.ask_to_void(admin(), 2).text_at("void_reason") == "a slip"
    expect scene.ask_to_void(admin(), 2).text_at("code") == "already_void"
    expect scene.ask_to_void(admin(), 9).status() == 404
    expect admin().get("/entries").int_at("items.1.voided_by") == 1
    expect scene.kg_at(scene.balance_of(cement), "injected.co2_kg") == 500

    _ = created(deliver("01-02", steel, 400, purity: 0.8))
    expect scene.kg_at(scene.balance_of(steel), "injected.co2_kg") == 160
  })
}

test "a customer doesn't see a delivery that was entered for it and voided" {
  with_site(() => {
    for day in ["2026-01-01", "2026-01-02", "2026-01-03"] { _ = created(deliver(day, cement, 100)) }
    scene.void(2)
    _ = created(deliver("2026-01-02", steel, 100, meter_id: scene.cement_meter))

    ann = scene.add_account("ann", :customer, cement)
    for query in ["limit=100", "limit=1", "meter_id={scene.cement_meter}", "kind=delivery"] {
      expect scene.listed_ids(ann, query: query) == [1, 3]
    }

    period = "from={scene.start_of("2026-01-02")}&until={scene.start_of("2026-01-03")}"
    expect scene.listed_ids(ann, query: period) == []
    expect scene.listed_ids(scene.add_account("bo", :customer, steel)) == [4]
    expect scene.listed_ids(scene.add_account("cy", :operator)) == [1, 2, 4, 3]

    // A page still follows on from a delivery that has since been voided.
    next = ann.get("/entries?limit=1").text_at("next")
    scene.void(1)
    expect ann.get("/entries?after={next}").int_at("items.0.id") == 3
  })
}

test "an entry is voided only by the role that makes its kind" {
  with_site(() => {
    (delivery, emission) = (created(deliver("01-01", cement, 1)), created(emit("01-01", 1)))
    (operator, monitor) = (scene.add_account("bo", :operator), scene.add_account("cy", :monitor))
    expect scene.ask_to_void(scene.add_account("ann", :customer, cement), delivery).status() == 403
    certifier = scene.add_account("di", :certifier)
    for id in [delivery, emission] { expect scene.ask_to_void(certifier, id).status() == 403 }
    expect scene.ask_to_void(operator, emission).status() == 403
    expect scene.ask_to_void(monitor, delivery).status() == 403
    expect scene.ask_to_void(operator, delivery).status() == 200
    expect scene.ask_to_void(monitor, emission).status() == 200
  })
}

test "the database refuses to alter, restore or delete an entry" {
  with_site(() => {
    scene.void(created(emit("01-01", 1)))
    _ = created(emit("01-02", 1))
    expect scene.is_refused("update entry set kg = 0 where id = 2")
    expect scene.is_refused(
      "update entry set voided_at = null, voided_by = null, void_reason = null where id = 1"
    )
    expect scene.is_refused("delete from entry where id = 2")
    expect not scene.is_refused(
      "update entry set voided_at = now(), voided_by = 1, void_reason = 'x' where id = 2"
    )
  })
}

// ## Taking a voided entry's slot

const new_year: Str = "2026-01-01"

test "a delivery that's entered again keeps its slot, unless its meter was wrong" {
  with_site(() => {
    _ = created(deliver(new_year, cement, 600, purity: 0.9))
    _ = created(deliver(new_year, steel, 600))
    _ = created(inject(new_year, 600))

    scene.void(1)
    expect created(deliver(new_year, cement, 600, purity: 0.95)) == 4
    expect scene.kg_at(scene.issue_until(cement, "2026-02-01"), "certified_kg") == 285
    expect scene.kg_at(scene.issue_until(steel, "2026-02-01"), "certified_kg") == 300
    expect scene.listed_ids(admin()) == [1, 4, 2, 3]

    scene.void(4)
    expect created(deliver(new_year, cement, 600, purity: 0.8)) == 5
    expect scene.each_customers("net_stored_kg") == [240, 300]

    scene.void(5)
    _ = created(deliver(new_year, cement, 600, purity: 0.8, meter_id: scene.lime_meter))
    expect scene.each_customers("net_stored_kg") == [0, 600]
    expect scene.listed_ids(admin()) == [1, 4, 5, 2, 3, 6]
  })
}

test "a vent with no meter is checked and counted in a voided one's slot, and the next comes last" {
  with_site(() => {
    _ = created(deliver(new_year, cement, 100))
    estimate = created(vent(new_year, 10))
    _ = created(deliver(new_year, steel, 100))

    scene.void(estimate)
    refused = vent(new_year, 150)
    expect refused.status() == 409 and refused.text_at("code") == "shortfall"
    _ = created(vent(new_year, 20))
    expect scene.each_customers("lost.co2_kg") == [20, 0]

    _ = created(vent(new_year, 18))
    expect scene.each_customers("lost.co2_kg") == [28, 10]
  })
}

test "an entry takes the earliest free slot that fits it, and otherwise comes last" {
  with_site(() => {
    _ = created(deliver("01-01", cement, 100))
    for _ in 2..=4 { _ = created(vent("01-01", 1)) }
    _ = created(vent("01-01", 1, meter_id: scene.pipe_meter))
    _ = created(emit("01-01", 1))
    _ = created(inject("01-01", 10))
    for id in [4, 3, 5, 6] { scene.void(id) }

    // None of these fits: by its time, its equipment, its meter, or as an emission.
    expect created(vent("01-02", 1)) == 8
    _ = created(vent("01-01", 0, from: spare_tank))
    _ = created(vent("01-01", 1, from: well))
    _ = created(vent("01-01", 1, meter_id: scene.steel_meter))
    _ = created(emit("01-01", 1))
    expect scene.listed_ids(admin()) == [1, 2, 3, 4, 5, 6, 7, 9, 10, 11, 12, 8]

    // The third vent finds no free slot. A meter's slot is open to any kind of entry.
    for id in 13..=15 { expect created(vent("01-01", 1)) == id }
    _ = created(transfer("01-01", 1, main_tank, spare_tank))
    expect scene.listed_ids(admin()) == [1, 2, 3, 13, 4, 14, 5, 16, 6, 7, 9, 10, 11, 12, 15, 8]
  })
}

test "vents that are entered at once don't take the same slot" {
  with_site(() => {
    _ = created(deliver("01-01", cement, 100))
    estimates = List.filled_by(2, _ => created(vent("01-01", 1)))
    _ = created(deliver("01-01", steel, 80))
    for id in estimates { scene.void(id) }

    _ = tasks.map_index(3, _ => created(vent("01-01", 10)))
    expect scene.listed_ids(admin()) == [1, 2, 5, 3, 6, 4, 7]
    expect scene.each_customers("lost.co2_kg") == [25, 5]
  })
}

test "a customer's own deliveries are listed in the order of counting" {
  with_site(() => {
    _ = created(deliver("01-01", cement, 1))
    _ = created(deliver("01-01", cement, 1, meter_id: scene.pipe_meter))
    _ = created(deliver("01-01", steel, 1))
    scene.void(1)
    _ = created(deliver("01-01", cement, 2))
    expect scene.listed_ids(scene.add_account("ann", :customer, cement)) == [4, 2]
  })
}

test "the database refuses to move an entry, or to let two stand in one slot" {
  with_site(() => {
    for day in ["01-01", "01-02"] { _ = created(emit(day, 1)) }
    expect scene.is_refused("""
      insert into entry (kind, at, kg, entered_by, taken_slot)
      select kind, at, kg, entered_by, id from entry where id = 1
      """)
    expect scene.is_refused("""
      update entry set voided_at = now(), voided_by = 1, void_reason = 'x', taken_slot = 1
      where id = 2
      """)
  })
}
