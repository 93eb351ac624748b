// Setting and amending a part's criteria. A test of the fields that an amendment leaves out writes
// its own request.
import server/scenarios
import ../main { with_server }
import ../roles { Team }
import ./steps { new_job, refusal_of }

with scenarios

test "a chief engineer sets a part's criteria, and each amendment is kept" {
  with_server(() => {
    job = new_job()
    deck = "{job.path}/parts/deck"
    expect job.designer.put(deck, `{"tolerance_percent":50}`).status() == 403
    expect job.designer.get(deck).status() == 404

    job.define("deck", limits: `{"sag":{"at_most":50.0,"unit":"mm"}}`)
    job.define("deck", limits: `{"sag":{"at_most":50.0,"unit":"mm"}}`)
    expect job.checker.get(deck).int_at("revision") == 1

    job.define("deck", limits: `{"sag":{"at_most":"2","unit":"in"}}`)
    expect job.checker.get(deck).text_at("criteria.limits.sag.unit") == "in"
    expect job.checker.get("{deck}?revision=1").text_at("criteria.limits.sag.at_most") == "50.0"
    expect job.checker.get("{deck}?revision=3").status() == 404
  })
}

test "a part may have 200 limits, and no more" {
  with_server(() => {
    job = new_job()
    for (count, status) in [(200, 200), (201, 400)] {
      limits = List.filled_by(count, at => "\"q{at}\":\{\"at_most\":1,\"unit\":\"m\"}").join(",")
      expect job.send_criteria("deck", limits: "\{{limits}}").status() == status
    }
  })
}

test "an amendment that leaves out a part's limits is refused, and an empty field removes them" {
  with_server(() => {
    job = new_job()
    deck = "{job.path}/parts/deck"
    job.define("deck", limits: `{"sag":{"at_most":50,"unit":"mm"}}`)
    for team in Team.all { job.submit(team, "deck", "sag 60 mm") }

    fields = `"tolerance_percent":2,"negligible":{"M_end":{"value":0.5,"unit":"kNm"}}`
    refusal = job.chief.put(deck, "\{{fields}}")
    expect refusal_of(refusal) == "409 would_drop" and refusal.text_at("field") == "limits"
    expect job.chief.get(deck).int_at("revision") == 1
    expect job.verdict("deck.sag") == "limit_not_met original revision_needed"

    expect job.chief.put(deck, "\{{fields},\"limits\":\{}}").status() == 200
    expect job.certificate("deck").text_at("status") == "certified"
    expect job.chief.put(deck, `{"tolerance_percent":2}`).json_at("criteria.negligible") == `{}`
  })
}

test "an amendment that leaves out a part's schedule is refused, whether it's sealed or open" {
  with_server(() => {
    job = new_job()
    deck = "{job.path}/parts/deck"
    job.define("deck", schedule: `{"M":{},"V":{}}`)
    expect refusal_of(job.chief.put(deck, `{"tolerance_percent":3}`)) == "409 would_drop"

    for team in Team.all { job.submit(team, "deck", "M 100 kNm") }
    refusal = job.chief.put(deck, `{"tolerance_percent":3}`)
    expect refusal_of(refusal) == "409 would_drop" and refusal.text_at("field") == "schedule"
    expect job.chief.put(deck, `{"tolerance_percent":101}`).status() == 400

    expect job.chief.put(deck, `{"tolerance_percent":3,"schedule":{}}`).int_at("revision") == 2
    expect job.certificate("deck").text_at("status") == "certified"
  })
}

test "an amendment's other refusals come before would_drop, which names all that it leaves out" {
  with_server(() => {
    job = new_job()
    deck = "{job.path}/parts/deck"
    job.define("deck", limits: `{"a":{"at_most":5,"unit":"m"}}`, schedule: `{"a":{}}`)
    expect job.designer.put(deck, `{"tolerance_percent":3}`).status() == 403
    for field in [`"limits":null`, `"schedule":null`, `"schedule":{"a":{"checker":"b"},"b":{}}`] {
      expect job.chief.put(deck, "\{\"tolerance_percent\":3,{field}}").status() == 400
    }

    renaming = `{"tolerance_percent":3,"schedule":{"a":{"checker":"b"}}}`
    expect refusal_of(job.chief.put(deck, renaming)) == "409 not_open"
    for team in Team.all { job.submit(team, "deck", "a 1 m; b 2 m") }
    expect refusal_of(job.chief.put(deck, renaming)) == "422 name_clash"

    refusal = job.chief.put(deck, `{"tolerance_percent":3}`)
    expect refusal_of(refusal) == "409 would_drop" and refusal.text_at("field") == "limits"
    expect refusal.text_at("message").contains("schedule")
  })
}
