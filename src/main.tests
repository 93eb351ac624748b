// Tests of the whole server, which runs on a simulated network, disk and clock. These try every
// route, or random histories. Those of one subject are in its file in scenes/.
import server/access_test { Customer }
import server/request_search
import server/scenarios
import ./model
import ./roles { Team }
import ./scenes/steps { meter_each, new_job, sign_up }

with scenarios

pub fn with_server(scenario: fn()) { scenarios.run(main, scenario) }

type Steps = List<model.Step> where it.size <= 30

// Makes one bridge, for the tests that find each route by themselves.
fn set_up_customer(name: Str) -> Customer {
  job = new_job(name)
  spare = sign_up("{name}-spare")
  expect job.appoint("{name}-spare", "chief") == 200
  job.define("deck", limits: `{"sag":{"at_most":50,"unit":"mm"},"span":{"at_least":1,"unit":"m"}}`)
  job.submit(:designer, "deck", "span 40 m; sag 49 mm span; {name} 1 m")
  job.submit(:checker, "deck", "span 40 m; sag 51 mm span")
  job.deadlock("deck.sag")

  expect job.rule("deck.sag", adopts: :designer).status() == 201
  job.deadlock("deck.{name}")

  job.define(name)
  for team in Team.all { job.submit(team, name, "width 9 m; length 40 m deck.span") }
  schedule = `{"b":{"designer":"width","checker":"width"},"length":{}}`
  job.define(name, schedule: schedule, negligible: meter_each(["b", "length"]))
  Customer {
    people: [job.chief, job.designer, job.checker],
    leavers: [(spare, job.chief.new_request("DELETE", "{job.path}/people/{name}-spare", ""))],
  }
}

test "each route keeps bridges apart" {
  set_time_limit(5m)

  // An engineer may work on several bridges, so any member can be appointed by name.
  access_test.run(with_server, set_up_customer, [
    :shared_input("PUT /bridges/:bridge/people/:name", "name"),
  ])
}

test "no sequence of requests breaks a rule" (seed: request_search.Seed) {
  request_search.run(with_server, seed, set_up_customer)
}

test "the server agrees with a plain model" (opening: model.Opening, steps: Steps) {
  set_time_limit(5m)
  with_server(() => model.play(opening, steps))
}

test "the server agrees with a plain model over a long history" (
  opening: model.Opening,
  seed: u64,
) {
  set_time_limit(5m)
  with_server(() => model.play_evenly(opening, seed))
}

test "the server agrees with a plain model while certificates stand" (seed: u64) {
  set_time_limit(5m)
  with_server(() => model.play_while_certified(seed))
}
