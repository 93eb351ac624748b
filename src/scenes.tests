// The steps that the tests of the whole server share.
import server/scenarios { TestClient, anonymous, as_user }

pub fn sign_up(name: Str) -> TestClient {
  as_user(name).with_login(anonymous().post("/join", "name={name}&password={name}+password", :form))
}

// A bridge, and one person in each role.
pub data Job { path: Text, chief: TestClient, designer: TestClient, checker: TestClient }

// Their names are `firm` with "-chief", "-designer" or "-checker" after it.
pub fn new_job(firm: Str = "acme") -> Job {
  chief = sign_up("{firm}-chief")
  id = chief.post("/bridges", "\{\"name\":\"{firm} crossing\"}").text_at("id")
  job = Job {
    path: "/bridges/{id}",
    chief,
    designer: sign_up("{firm}-designer"),
    checker: sign_up("{firm}-checker"),
  }

  expect job.appoint("{firm}-designer", "designer") == 200
  expect job.appoint("{firm}-checker", "checker") == 200
  job
}

pub fn Job.appoint(self, name: Str, role: Str) -> Int {
  @chief.put("{@path}/people/{name}", "\{\"role\":\"{role}\"}").status()
}

// Adds or amends a part, with a tolerance of 2%.
pub fn Job.define(self, part: Str, limits: Str = "\{}") {
  criteria = "\{\"tolerance_percent\":2,\"limits\":{limits}}"
  expect @chief.put("{@path}/parts/{part}", criteria).status() == 200
}
