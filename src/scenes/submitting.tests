// Which sheets are accepted.
import tasks
import server/scenarios
import ../main { with_server }
import ../roles { Team }
import ./steps { new_job }

with scenarios

// Results named q0, q1 and so on, starting at `first`.
fn numbered_results(first: Int, count: Int) -> Text {
  List.filled_by(count, at => "q{first + at} 1 m").join(";")
}

test "a sheet that doesn't hold together is refused, and says where" {
  with_server(() => {
    job = new_job()
    for part in ["deck", "pier"] { job.define(part) }
    job.submit(:designer, "deck", "weight 900 kN")
    job.submit(:designer, "pier", "load 450 kN deck.weight")

    for (team, revision, results, code, field) in [
      (Team.checker, 1, "weight 900 kN pier.load", "unknown_input", "deck.weight from pier.load"),
      (:designer, 2, "mass 90 t", "unknown_input", "pier.load from deck.weight"),
      (
        :designer,
        2,
        "weight 900 kN pier.load",
        "circular",
        "deck.weight from pier.load from deck.weight",
      ),
    ] {
      reply = job.send(team, "deck", revision, results)
      expect reply.status() == 422
        and reply.text_at("error") == code
        and reply.text_at("field") == field
    }

    sheets = "{job.path}/parts/deck/sheets"
    expect job.send(:checker, "deck", 1, "weight 9 stone").text_at("field") == "results.weight.unit"
    expect job.checker.post(sheets, `{"revision":1,"results":{}}`).status() == 400
    expect job.chief.post(sheets, `{"revision":1,"results":{"a":{"value":1,"unit":"m"}}}`).status()
      == 403
    expect job.send(:checker, "tower", 1, "weight 9 kN").status() == 404
  })
}

test "a sheet may be as large as its limits, and no larger" {
  with_server(() => {
    job = new_job()
    for part in ["deck", "pier"] { job.define(part) }
    expect job.send(:designer, "deck", 1, numbered_results(0, 201)).status() == 400
    for at in 0..5 {
      job.submit(:designer, "deck", numbered_results(at * 200, 200))
    }

    expect job.send(:designer, "deck", 6, numbered_results(1_000, 1)).text_at("error") == "too_many"
    job.submit(:designer, "deck", numbered_results(0, 200))

    inputs = List.filled_by(200, at => "deck.q{at}").join(" ")
    most_inputs = List.filled_by(5, at => "p{at} 1 m {inputs}").join(";")
    expect job.send(:designer, "pier", 1, "{most_inputs}; extra 1 m p0").status() == 400
    job.submit(:designer, "pier", "{most_inputs}; extra 1 m")
  })
}

test "when two colleagues submit the same revision at once, only one is saved" {
  with_server(() => {
    job = new_job()
    job.define("deck")
    statuses = simulate(
      only: [],
      () => tasks.map_index(2, i => job.send(:designer, "deck", 1, "span {i} m").status()),
    )
    expect statuses.sorted() == [201, 409]
    saved = job.designer.get("{job.path}/parts/deck/sheets/designer")
    expect statuses.find(201) == saved.text_at("results.span.value").to_int()
  })
}
