import keys { KeyChecks }
import tasks
import server/scenarios { Reply }
import ./gas { Kg }
import ./scene {
  admin, cement, co2_on, correct, created, deliver, each_customers, emit, inject, issue_until,
  kg_at, steel, stocktake, vent, well, well_meter, with_site,
}

with scenarios
with Keys, KeyChecks = scene.server_keys()

test "a statement certifies the CO2 injected in its period, less emissions" {
  with_site(() => {
    scene.store_some()
    _ = created(emit("01-31", 16))
    _ = created(inject("02-01", 100))

    january = issue_until(steel, "02-01")
    expect kg_at(january, "injected_co2_kg") == 180 and kg_at(january, "emissions_kg") == 6
    expect kg_at(january, "certified_kg") == 174

    since = admin().post("/statements", `{"customer_id":2}`)
    expect since.text_at("from") == january.text_at("until")
    expect kg_at(since, "certified_kg") == 36 and kg_at(since, "certified_total_kg") == 210
  })
}

test "a correction's excess is deducted from later statements, and the old one stands" {
  with_site(() => {
    _ = created(deliver("01-01", cement, 2000))
    _ = created(inject("01-02", 1000))
    first = issue_until(cement, "02-01")
    _ = created(correct(well_meter, "01-01", "02-01", 0.9))
    expect admin().get("/statements/1").body == first.body

    _ = created(inject("02-02", 30))
    second = issue_until(cement, "02-10")
    expect kg_at(second, "stored_in_period_kg") == 30 and kg_at(second, "adjustment_kg") == -100
    expect kg_at(second, "certified_kg") == 0 and kg_at(second, "excess_kg") == 70

    _ = created(inject("02-12", 200))
    third = issue_until(cement, "02-20")
    expect kg_at(third, "adjustment_kg") == -70 and kg_at(third, "certified_kg") == 130
    expect kg_at(third, "certified_total_kg") == 1130 and kg_at(third, "excess_kg") == 0
  })
}

test "what a meter missed is added to the next statement" {
  with_site(() => {
    scene.store_some()
    _ = created(issue_until(cement, "02-01"))
    _ = created(correct(well_meter, "01-01", "02-01", 1.1))
    expect kg_at(issue_until(cement, "02-02"), "certified_kg") == 30
  })
}

test "a statement for an old period doesn't certify gas that has since leaked" {
  with_site(() => {
    scene.store_some()
    _ = created(vent("02-10", 100, from: well))
    january = issue_until(cement, "02-01")
    expect kg_at(january, "withheld_kg") == 60 and kg_at(january, "certified_kg") == 240
  })
}

test "nothing is certified while emissions outweigh what's stored" {
  with_site(() => {
    scene.store_some()
    _ = created(emit("01-05", 960))
    issued = issue_until(cement, "02-01")
    expect kg_at(issued, "net_stored_kg") == -300 and kg_at(issued, "certified_kg") == 0
  })
}

test "a certifier issues statements, for periods that have ended and have none" {
  with_site(() => {
    body = `{"customer_id":1,"until":"2027-02-01T00:00:00Z"}`
    expect scene.add_account("bo", :operator).post("/statements", body).status() == 403
    expect scene.add_account("cy", :monitor).post("/statements", body).status() == 403
    expect scene.add_account("di", :certifier).post("/statements", body).status() == 201
    expect issue_until(cement, "02-01").text_at("code") == "already_issued"
    expect issue_until(cement, "01-15").text_at("code") == "already_issued"
    expect issue_until(cement, "03-02").text_at("field") == "until"
    expect issue_until(9, "02-01").text_at("field") == "customer_id"
  })
}

test "a statement's period can end now, but not a second later" {
  with_site(() => {
    ahead = json.object().put("customer_id", cement).put("until", Clock.now() + 1s).finish()
    expect admin().post("/statements", ahead).text_at("field") == "until"
    ended = json.object().put("customer_id", cement).put("until", Clock.now()).finish()
    _ = created(admin().post("/statements", ended))
  })
}

test "a customer sees only its own statements" {
  with_site(() => {
    for id in [cement, steel] { _ = created(issue_until(id, "02-01")) }
    ann = scene.add_account("ann", :customer, steel)
    expect ann.get("/statements").int_at("items.size") == 1
    expect ann.get("/statements?customer_id={cement}").int_at("items.size") == 0
    expect ann.get("/statements/1").status() == 404 and ann.get("/statements/2").status() == 200
    expect admin().get("/statements?customer_id={cement}").int_at("items.size") == 1
  })
}

test "statements that are issued at once don't certify the same gas twice" {
  with_site(() => {
    scene.store_some()
    replies = tasks.map_index(3, i => issue_until(cement, "02-0{i + 1}"))
    expect replies.all(reply => reply.status() == 201 or reply.text_at("code") == "already_issued")
    issued = replies.filter(reply => reply.status() == 201)
    expect issued.sum(reply => kg_at(reply, "certified_kg")) == 300
  })
}

// A row for Cement's second statement. As it stands, it rightly follows a first one of 300 kg.
data Second {
  from: Text = "2027-02-01Z",
  net_stored: Int = 310,
  adjustment: Int = 0,
  certified: Int = 10,
  total: Int = 310,
  excess: Int = 0,
  received: Kg? = none,
  in_tanks: Kg? = none,
  lost: Kg? = none,
}

fn is_statement_row_refused(second: Second) -> Bool {
  Second { from, net_stored, adjustment, certified, total, excess, received, in_tanks, lost } =
    second
  scene.is_refused("""
    insert into statement
      (customer_id, starts_at, ends_at, injected_co2_kg, emissions_kg, net_stored_kg,
        stored_in_period_kg, adjustment_kg, withheld_kg, certified_kg, certified_total_kg,
        excess_kg, issued_by, issued_at, received_co2_kg, in_tanks_co2_kg, lost_co2_kg)
    values (1, nullif({from}, '')::timestamptz, '2027-02-03Z', {net_stored}, 0, {net_stored}, 10,
      {adjustment}, 0, {certified}, {total}, {excess}, 1, now(), {received}, {in_tanks}, {lost})
    """)
}

test "the database refuses to rewrite a statement, or to add one that certifies too much" {
  with_site(() => {
    scene.store_some()
    expect kg_at(issue_until(cement, "02-01"), "certified_kg") == 300
    expect scene.is_refused("update statement set issued_at = now()")
    expect scene.is_refused("delete from statement")

    // Each of these breaks just one of the database's rules.
    expect is_statement_row_refused(Second { net_stored: 309, adjustment: -1, excess: 1 })
    expect is_statement_row_refused(Second { total: 10, net_stored: 309 })
    expect not is_statement_row_refused(Second {})
  })
}

test "the database refuses a statement that doesn't add up, or doesn't follow the last" {
  with_site(() => {
    scene.store_some()
    _ = created(issue_until(cement, "02-01"))
    expect is_statement_row_refused(Second { adjustment: 1 })
    expect is_statement_row_refused(Second {
      net_stored: 290,
      adjustment: -10,
      certified: 0,
      total: 300,
    })

    for from in ["", "2027-01-31Z", "2027-02-02Z"] {
      expect is_statement_row_refused(Second { from })
    }

    expect not is_statement_row_refused(Second {
      net_stored: 290,
      adjustment: -20,
      certified: 0,
      total: 300,
      excess: 10,
    })
  })
}

test "the database refuses a statement whose CO2 is a gram out, or has a figure missing" {
  with_site(() => {
    scene.store_some()
    _ = created(issue_until(cement, "02-01"))
    expect is_statement_row_refused(Second { received: 600.001, in_tanks: 230, lost: 60 })
    expect is_statement_row_refused(Second { received: 599.999, in_tanks: 230, lost: 60 })
    expect is_statement_row_refused(Second { received: 600, in_tanks: 290 })
    expect is_statement_row_refused(Second { lost: 60 })
    expect not is_statement_row_refused(Second { received: 600, in_tanks: 230, lost: 60 })
  })
}

test "a vent that a correction leaves short isn't deducted" {
  with_site(() => {
    _ = created(deliver("01-01", cement, 1000))
    _ = created(inject("01-02", 900))
    _ = created(vent("01-03", 100))

    expect kg_at(correct(scene.cement_meter, "01-01", "02-01", 0.9), "shortfall_kg") == 100
    expect kg_at(issue_until(cement, "02-01"), "certified_kg") == 900
  })
}

test "a certified delivery that was another customer's leaves an excess, and its statement stands" {
  with_site(() => {
    delivery = created(deliver("2026-01-01", cement, 1000))
    _ = created(inject("2026-01-02", 1000))
    first = issue_until(cement, "2026-02-01")
    expect kg_at(first, "certified_kg") == 1000

    scene.void(delivery)
    _ = created(deliver("2026-01-01", steel, 1000, meter_id: scene.cement_meter))
    expect kg_at(issue_until(steel, "2026-02-01"), "certified_kg") == 1000

    second = issue_until(cement, "2026-03-01")
    expect kg_at(second, "certified_kg") == 0 and kg_at(second, "excess_kg") == 1000
    expect admin().get("/statements/{created(first)}").body == first.body
  })
}

// ## Emissions that a customer's stored CO2 doesn't cover

fn store(day: Str, customer_id: Int, kg: Kg) {
  _ = created(deliver(day, customer_id, kg))
  _ = created(inject(day, kg))
}

fn certified_until(day: Str) -> List<Kg> {
  List.filled_by(2, i => kg_at(issue_until(i + 1, day), "certified_kg"))
}

test "the others carry a customer's uncovered emissions, until it stores enough" {
  with_site(() => {
    store("2026-01-01", cement, 1000)
    store("2026-02-01", steel, 1)
    _ = created(emit("2026-02-02", 100))
    expect each_customers("emissions_kg") == [99, 1]
    expect each_customers("net_stored_kg") == [901, 0]
    expect kg_at(scene.balance_of(cement), "emissions_kg") == 99
    expect certified_until("2026-03-01") == [901, 0]

    store("2026-03-02", steel, 200)
    expect each_customers("emissions_kg") == [0, 100]
    expect each_customers("net_stored_kg") == [1000, 101]
    expect certified_until("2026-04-01") == [99, 101]

    earlier = admin().get("/customers/{cement}/balance?until={scene.start_of("2026-03-01")}")
    expect kg_at(earlier, "net_stored_kg") == 901
    expect kg_at(admin().get("/statements/1"), "emissions_kg") == 99
  })
}

test "they carry them in proportion to their net amounts, and no further than zero" {
  with_site(() => {
    store("2026-01-01", cement, 600)
    store("2026-01-02", steel, 300)
    store("2026-02-01", scene.lime, 10)
    _ = created(emit("2026-02-02", 100))
    expect each_customers("net_stored_kg") == [540, 270, 0]

    _ = created(emit("2026-02-03", 900))
    expect each_customers("net_stored_kg") == [0, 0, -90]
  })
}

test "emissions that a leak uncovers are carried too, but the leak isn't" {
  with_site(() => {
    store("2026-01-01", cement, 1000)
    store("2026-02-01", steel, 100)
    _ = created(emit("2026-02-02", 80))
    _ = created(vent("2026-03-01", 550, from: well))
    expect each_customers("lost.co2_kg") == [500, 50]
    expect each_customers("emissions_kg") == [30, 50]
    expect each_customers("net_stored_kg") == [470, 0]
  })
}

test "a correction's effects show what's carried, but one customer's excess isn't" {
  with_site(() => {
    store("2026-01-01", cement, 1000)
    store("2026-02-01", steel, 200)
    _ = created(emit("2026-02-02", 100))
    expect kg_at(issue_until(steel, "2026-03-01"), "certified_kg") == 100

    lowered = correct(well_meter, "2026-02-01", "2026-03-01", 0.25)
    expect kg_at(lowered, "customers.0.net_stored_after_kg") == 950
    expect kg_at(lowered, "customers.1.net_stored_after_kg") == 0
    expect kg_at(scene.balance_of(steel), "excess_kg") == 100
    expect kg_at(issue_until(cement, "2026-03-01"), "certified_kg") == 950

    undone = correct(well_meter, "2026-02-01", "2026-03-01", 1)
    expect kg_at(undone, "customers.0.net_stored_before_kg") == 950
    expect kg_at(undone, "customers.0.net_stored_after_kg") == 1000
  })
}

// ## Holds

fn figures_of(issued: Reply) -> List<Kg> {
  ["stored_in_period_kg", "adjustment_kg", "withheld_kg", "certified_kg", "excess_kg"].map(
    name => kg_at(issued, name)
  )
}

test "a hold keeps back no more than the whole amount, which is given back when it ends" {
  with_site(() => {
    _ = created(deliver("2026-01-01", cement, 1000))
    _ = created(inject("2026-01-02", 500))
    expect kg_at(issue_until(cement, "2026-02-01"), "certified_kg") == 500

    _ = created(inject("2026-02-02", 20))
    _ = created(stocktake("2026-02-03", 530))
    expect each_customers("hold_kg") == [50]
    expect figures_of(issue_until(cement, "2026-03-01")) == [20, 0, 20, 0, 0]
    expect kg_at(scene.balance_of(cement), "excess_kg") == 0

    _ = created(stocktake("2026-03-02", 480))
    expect figures_of(issue_until(cement, "2026-04-01")) == [0, 20, 0, 20, 0]
  })
}

test "the hold on the day of issue is withheld along with a leak, and adds nothing to an excess" {
  with_site(() => {
    store("2026-01-01", cement, 1000)
    _ = created(vent("2026-06-01", 100, from: well))
    _ = created(stocktake("2026-06-02", 50))
    expect figures_of(issue_until(cement, "2026-02-01")) == [1000, 0, 150, 850, 0]

    _ = created(vent("2026-06-03", 70, from: well))
    expect figures_of(issue_until(cement, "2026-03-01")) == [0, 150, 170, 0, 20]
  })
}

test "a hold that has ended keeps nothing back, even from a period that ended during it" {
  with_site(() => {
    store("2026-01-01", cement, 1000)
    _ = created(stocktake("2026-01-02", 50))
    _ = created(stocktake("2026-06-02", 0))
    expect figures_of(issue_until(cement, "2026-02-01")) == [1000, 0, 0, 1000, 0]
  })
}

// ## Where the rest of the CO2 is

test "a statement shows the CO2 received, in tanks, injected and lost, without impurities" {
  with_site(() => {
    scene.store_some()
    _ = created(emit("01-31", 16))
    issued = [cement, steel, scene.lime].map(id => issue_until(id, "02-01"))
    expect co2_on(issued[0]) == [600, 240, 300, 60] and kg_at(issued[0], "certified_kg") == 290
    expect co2_on(issued[1]) == [360, 144, 180, 36] and kg_at(issued[1], "certified_kg") == 174
    expect co2_on(issued[2]) == [0, 0, 0, 0] and issued[2].contains(`"lost_co2_kg":0.000,`)
  })
}

test "the CO2 is a total up to the period's end, and the customer sees it as staff do" {
  with_site(() => {
    scene.store_some()
    _ = created(emit("01-31", 16))
    for id in [cement, steel, scene.lime] { _ = created(issue_until(id, "02-01")) }
    _ = created(deliver("02-01", cement, 100))
    _ = created(inject("02-02", 250))
    _ = created(deliver("03-01", cement, 70))

    february = issue_until(cement, "03-01")
    expect co2_on(february) == [700, 170, 470, 60] and kg_at(february, "certified_kg") == 170

    ann = scene.add_account("ann", :customer, cement)
    for (client, item) in [(ann, "items.1."), (admin(), "items.3.")] {
      expect co2_on(client.get("/statements/{created(february)}")) == [700, 170, 470, 60]
      expect co2_on(client.get("/statements"), item) == [700, 170, 470, 60]
    }
  })
}

test "a statement counts every tank, and what was missing or leaked as lost" {
  with_site(() => {
    _ = created(deliver("2026-01-01", cement, 1000, purity: 0.9))
    _ = created(scene.transfer("2026-01-02", 400, from: scene.main_tank, to: scene.spare_tank))
    _ = created(inject("2026-01-03", 300, from: scene.spare_tank))
    _ = created(stocktake("2026-01-04", 580))
    _ = created(vent("2026-01-05", 50, from: well))
    expect co2_on(issue_until(cement, "2026-02-01")) == [900, 612, 225, 63]
  })
}

test "a surplus and its hold change none of a statement's CO2" {
  with_site(() => {
    _ = created(deliver("2026-01-01", cement, 600))
    _ = created(deliver("2026-01-01", steel, 400))
    _ = created(inject("2026-01-02", 500))
    _ = created(stocktake("2026-01-03", 550))

    january = issue_until(cement, "2026-02-01")
    expect co2_on(january) == [600, 300, 300, 0]
    expect kg_at(january, "withheld_kg") == 30 and kg_at(january, "certified_kg") == 270
  })
}

test "a statement's CO2 allows for the voids and corrections before it, and for none after" {
  with_site(() => {
    _ = created(deliver("2026-01-01", cement, 1000))
    scene.void(created(deliver("2026-01-02", cement, 200)))
    injection = created(inject("2026-01-03", 500))
    _ = created(correct(scene.cement_meter, "2026-01-01", "2026-02-01", 0.98))
    january = issue_until(cement, "2026-02-01")
    expect co2_on(january) == [980, 480, 500, 0]

    scene.void(injection)
    _ = created(correct(scene.cement_meter, "2026-01-01", "2026-02-01", 0.9))
    _ = created(vent("2026-01-04", 10))
    expect admin().get("/statements/1").body == january.body
    expect co2_on(issue_until(cement, "2026-03-01")) == [900, 890, 0, 10]
  })
}

test "a leak after the period is withheld, but isn't shown as lost" {
  with_site(() => {
    _ = created(deliver("2026-01-01", cement, 1000))
    _ = created(inject("2026-01-02", 800))
    _ = created(vent("2026-02-02", 30, from: well))

    january = issue_until(cement, "2026-02-01")
    expect co2_on(january) == [1000, 200, 800, 0]
    expect kg_at(january, "withheld_kg") == 30 and kg_at(january, "certified_kg") == 770
  })
}
