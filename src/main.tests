// These tests run the real server on a simulated network, disk and clock.
import server/access_test { Customer }
import server/request_search
import server/scenarios { anonymous }
import ./scenes { new_job, sign_up }

with scenarios

fn with_server(scenario: fn()) { scenarios.run(main, scenario) }

// Makes one bridge. The next two tests find each route by themselves, and start from this.
fn set_up_customer(name: Str) -> Customer {
  job = new_job(name)
  spare = sign_up("{name}-spare")
  expect job.appoint("{name}-spare", "chief") == 200
  job.define("deck", `{"sag":{"at_most":50,"unit":"mm"},"span":{"at_least":1,"unit":"m"}}`)
  Customer {
    people: [job.chief, job.designer, job.checker],
    leavers: [(spare, job.chief.new_request("DELETE", "{job.path}/people/{name}-spare", ""))],
  }
}

test "each route keeps bridges apart" {
  set_time_limit(5m)

  // An engineer may work on several bridges, so any member can be appointed by name.
  access_test.run(with_server, set_up_customer, [
    :shared_input("PUT /bridges/:bridge/people/:name", "name"),
  ])
}

test "no sequence of requests breaks a rule" (seed: request_search.Seed) {
  request_search.run(with_server, seed, set_up_customer)
}

test "a member can create a bridge, and a guest can't" {
  with_server(() => {
    ann = sign_up("ann")
    expect ann.post("/bridges", `{"name":"Sound Crossing"}`).text_at("name") == "Sound Crossing"
    expect ann.post("/bridges", `{"name":" "}`).status() == 400
    expect anonymous().post("/bridges", `{"name":"Sound Crossing"}`).status() == 401
    expect ann.get("/bridges").text_at("bridges.0.your_role") == "chief"
    expect sign_up("bo").get("/bridges").int_at("bridges.size") == 0
  })
}

test "nobody changes sides, even after they've been removed" {
  with_server(() => {
    job = new_job()
    expect job.appoint("acme-designer", "checker") == 409
    expect job.appoint("acme-chief", "designer") == 409

    expect job.chief.delete("{job.path}/people/acme-designer").status() == 204
    expect job.designer.get("{job.path}/people").status() == 404
    expect job.designer.get("/bridges").int_at("bridges.size") == 0
    expect job.checker.get("{job.path}/people").int_at("people.size") == 2

    expect job.appoint("acme-designer", "checker") == 409
    expect job.appoint("acme-designer", "designer") == 200
    expect job.designer.get("{job.path}/people").int_at("people.size") == 3
  })
}

test "only a chief engineer appoints and removes people, and one always remains" {
  with_server(() => {
    job = new_job()
    _ = sign_up("bo")
    expect job.designer.put("{job.path}/people/bo", `{"role":"checker"}`).status() == 403
    expect job.designer.delete("{job.path}/people/acme-checker").status() == 403
    expect job.chief.delete("{job.path}/people/acme-chief").status() == 409
    expect job.appoint("nobody", "checker") == 404
  })
}

test "a chief engineer sets a part's criteria, and each amendment is kept" {
  with_server(() => {
    job = new_job()
    deck = "{job.path}/parts/deck"
    expect job.designer.put(deck, `{"tolerance_percent":50}`).status() == 403
    expect job.designer.get(deck).status() == 404

    job.define("deck", `{"sag":{"at_most":50.0,"unit":"mm"}}`)
    job.define("deck", `{"sag":{"at_most":50.0,"unit":"mm"}}`)
    expect job.checker.get(deck).int_at("revision") == 1

    job.define("deck", `{"sag":{"at_most":"2","unit":"in"}}`)
    expect job.checker.get(deck).text_at("criteria.limits.sag.unit") == "in"
    expect job.checker.get("{deck}?revision=1").text_at("criteria.limits.sag.at_most") == "50.0"
    expect job.checker.get("{deck}?revision=3").status() == 404
  })
}
