// The steps that the tests of the whole server share.
import json
import server/scenarios { Reply, TestClient, anonymous, as_user }
import ../roles { Team }

pub fn sign_up(name: Str) -> TestClient { signed_in("/join", name) }

pub fn log_in(name: Str) -> TestClient { signed_in("/login", name) }

fn signed_in(route: Str, name: Str) -> TestClient {
  as_user(name).with_login(anonymous().post(route, "name={name}&password={name}+password", :form))
}

// A bridge, and one person in each role.
pub data Job { path: Text, chief: TestClient, designer: TestClient, checker: TestClient }

// Their names are `firm` with "-chief", "-designer" or "-checker" after it.
pub fn new_job(firm: Str = "acme") -> Job {
  chief = sign_up("{firm}-chief")
  id = chief.post("/bridges", "\{\"name\":\"{firm} crossing\"}").text_at("id")
  job = Job {
    path: "/bridges/{id}",
    chief,
    designer: sign_up("{firm}-designer"),
    checker: sign_up("{firm}-checker"),
  }

  expect job.appoint("{firm}-designer", "designer") == 200
  expect job.appoint("{firm}-checker", "checker") == 200
  job
}

// The same bridge, with one person trying every role's steps.
pub fn Job.acting_as(self, person: TestClient) -> Job {
  Job { path: @path, chief: person, designer: person, checker: person }
}

pub fn Job.appoint(self, name: Str, role: Str) -> Int {
  @chief.put("{@path}/people/{name}", "\{\"role\":\"{role}\"}").status()
}

// Asks to add or amend a part. Each field is JSON. The limits and the schedule are always sent, so
// any that the part had are replaced.
pub fn Job.send_criteria(
  self,
  part: Str,
  tolerance: Str = "2",
  limits: Str = "\{}",
  schedule: Str = "\{}",
  negligible: Str? = none,
) -> Reply {
  var fields = "\"tolerance_percent\":{tolerance},\"limits\":{limits},\"schedule\":{schedule}"
  if negligible is some(entries) { fields.add(",\"negligible\":{entries}") }
  @chief.put("{@path}/parts/{part}", "\{{fields}}")
}

// The same, for criteria that have to be accepted.
pub fn Job.define(
  self,
  part: Str,
  tolerance: Str = "2",
  limits: Str = "\{}",
  schedule: Str = "\{}",
  negligible: Str? = none,
) {
  expect @send_criteria(part, tolerance, limits, schedule, negligible).status() == 200
}

pub fn Job.client(self, team: Team) -> TestClient {
  if team is :designer { @designer } else { @checker }
}

// Sends results such as "span 40 m; weight 900 kN span soil.density", where each has a name, a
// value, a unit and then any inputs.
pub fn Job.send(self, team: Team, part: Str, revision: Int, text: Str) -> Reply {
  var results = json.object()
  for line in text.split(';') {
    words = line.words().map(word => Text(word))
    figure = json.object()
      .put("value", words[1])
      .put("unit", words[2])
      .put("derived_from", copy words[3..])
    results = results.object(words[0], figure)
  }

  body = json.object().put("revision", revision).object("results", results).finish()
  @client(team).post("{@path}/parts/{part}/sheets", body)
}

// Sends the team's next revision, which has to be accepted.
pub fn Job.submit(self, team: Team, part: Str, text: Str) {
  latest = @client(team).get("{@path}/parts/{part}/sheets/{team}")
  revision = if latest.status() == 200 { latest.int_at("revision") + 1 } else { 1 }
  expect @send(team, part, revision, text).status() == 201
}

// Each page of a list, found by following `next` until there's none.
pub fn Job.pages(self, path: Str, limit: Int) -> List<Reply> {
  var pages: List<Reply> = [@chief.get("{path}?limit={limit}")]
  while pages.last() is some(page) and page.body.contains(`"next"`) {
    from = page.text_at("next").percent_encode()
    pages.push(@chief.get("{path}?limit={limit}&from={from}"))
  }

  pages
}

// The quantities to discuss first, then a bar, and then those to leave till later.
pub fn Job.agenda(self) -> Text {
  reply = @chief.get("{@path}/agenda")
  lists = ["first", "later"].map(list => {
    List
      .filled_by(reply.int_at("{list}.size"), at => reply.text_at("{list}.{at}.quantity"))
      .join(" ")
  })

  lists.join(" | ").trim()
}

pub fn Job.query(self, quantity: Str) -> Reply { @chief.get("{@path}/queries/{quantity}") }

// A query's reason, origin and status.
pub fn Job.verdict(self, quantity: Str) -> Text {
  reply = @query(quantity)
  ["reason", "origin", "status"].map(field => reply.text_at("current.query.{field}")).join(" ")
}

// What a remark has to name to be about the query as it now stands.
pub fn Job.version(self, quantity: Str) -> Int { @query(quantity).int_at("current.query.version") }

// A remark is on the query's current version, unless the test saved an earlier one.
pub fn Job.answer(self, team: Team, quantity: Str, backs: Team, version: Int? = none) -> Reply {
  body = @remark(quantity, version).put("backs", backs.name).finish()
  @client(team).post("{@path}/queries/{quantity}/answers", body)
}

pub fn Job.comment(self, team: Team, quantity: Str, text: Str) -> Reply {
  body = @remark(quantity, version: none, text: text).finish()
  @client(team).post("{@path}/queries/{quantity}/answers", body)
}

pub fn Job.rule(self, quantity: Str, adopts: Team, version: Int? = none) -> Reply {
  body = @remark(quantity, version).put("adopts", adopts.name).finish()
  @chief.post("{@path}/queries/{quantity}/ruling", body)
}

fn Job.remark(self, quantity: Str, version: Int?, text: Str = "As calculated.") -> json.Writer {
  json.object().put("version", version else @version(quantity)).put("text", text)
}

// Returns the reply to the second answer.
pub fn Job.both_back(self, quantity: Str, chosen: Team) -> Reply {
  expect @answer(:designer, quantity, backs: chosen).status() == 201
  reply = @answer(:checker, quantity, backs: chosen)
  expect reply.status() == 201
  reply
}

// Each team backs its own figure.
pub fn Job.deadlock(self, quantity: Str) {
  for team in Team.all { expect @answer(team, quantity, backs: team).status() == 201 }
}

// Returns the reply to the ruling.
pub fn Job.adopt_by_ruling(self, quantity: Str, chosen: Team) -> Reply {
  @deadlock(quantity)
  reply = @rule(quantity, adopts: chosen)
  expect reply.status() == 201
  reply
}

pub fn Job.certificate(self, part: Str) -> Reply { @chief.get("{@path}/parts/{part}/certificate") }

data Support {
  quantity: Text,
  own_names: Map<Text, Text>,
  is_working: Bool,
  revised_after_opening: List<Team>,
}

data Standing is json.Json { rests_on: List<Support> }

// The figures that a part's certificate rests on, in its order, and all that it notes about each,
// as in "deck.span, the checker's L, revised by the checker" or "deck.k, working".
pub fn Job.rests_on(self, part: Str) -> List<Text> {
  standing = json.try_decode<Standing>(@certificate(part).body) else panic("that's a certificate")
  standing.rests_on.map(row => {
    var notes: List<Text> = [row.quantity]
    for team, own in row.own_names { notes.push("the {team}'s {own}") }
    if row.is_working { notes.push("working") }
    for team in row.revised_after_opening { notes.push("revised by the {team}") }
    notes.join(", ")
  })
}

// The teams differ on the load, and their sags are on opposite sides of its limit.
pub fn disputed_deck() -> Job {
  job = new_job()
  job.define("deck", limits: `{"sag":{"at_most":50,"unit":"mm"}}`)
  job.submit(:designer, "deck", "load 10 kN; sag 49.9 mm load")
  job.submit(:checker, "deck", "load 12 kN; sag 50.1 mm load")
  job
}

// A negligible difference of 1 m for each name.
pub fn meter_each(names: [Text]) -> Text {
  entries = names.map(name => "\"{name}\":\{\"value\":1,\"unit\":\"m\"}")
  "\{{entries.join(",")}}"
}

pub fn refusal_of(reply: Reply) -> Text { "{reply.status()} {reply.text_at("error")}" }
