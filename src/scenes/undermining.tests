// What a rejected figure does to those that its team derived from it.
import tasks
import server/scenarios
import ../main { with_server }
import ../roles { Team }
import ./steps { Job, new_job }

with scenarios

// Each team gets its sag from its own load.
fn sagging_deck(limit_mm: Int) -> Job {
  job = new_job()
  job.define("deck", limits: "\{\"sag\":\{\"at_most\":{limit_mm},\"unit\":\"mm\"}}")
  job.submit(:designer, "deck", "load 10 kN; sag 45 mm load")
  job.submit(:checker, "deck", "load 12 kN; sag 54 mm load")
  job
}

test "a figure that both teams chose is unsettled once its input is rejected" {
  with_server(() => {
    job = sagging_deck(limit_mm: 50)
    _ = job.both_back("deck.sag", :designer)
    ruling = job.adopt_by_ruling("deck.load", :checker)
    expect ruling.text_at("status") == "settled" and ruling.json_at("certificates.issued") == "[]"
    expect job.certificate("deck").text_at("status") == "unsettled"

    expect job.agenda() == "deck.sag |"
    agenda = job.chief.get("{job.path}/agenda")
    expect agenda.text_at("first.0.query.reason") == "opposite_sides_of_limit"
    expect agenda.text_at("first.0.query.status") == "revision_needed"
    expect agenda.json_at("first.0.undermined_for") == `["designer"]`
    expect job.query("deck.sag").json_at("rejected_inputs") == `["deck.load"]`
    expect job.query("deck.load").json_at("rejected_inputs") == "[]"
  })
}

test "a query needs a revision at once if one figure is undermined and the other breaks a limit" {
  with_server(() => {
    job = sagging_deck(limit_mm: 50)
    _ = job.adopt_by_ruling("deck.load", :checker)
    expect job.query("deck.sag").text_at("current.query.status") == "revision_needed"
    for team in Team.all {
      refusal = job.answer(team, "deck.sag", backs: team)
      expect refusal.status() == 409 and refusal.text_at("error") == "already_decided"
    }
  })
}

test "a query can still be settled on the figure that isn't undermined, and only on that" {
  (chosen, is_ruled) = (each(Team.all), each(false, true))
  with_server(() => {
    job = sagging_deck(limit_mm: 60)
    _ = job.both_back("deck.load", :checker)
    expect job.query("deck.sag").text_at("current.query.status") == "awaiting_answers"
    expect job.query("deck.sag").json_at("current.undermined_for") == `["designer"]`

    decision = if is_ruled {
      job.adopt_by_ruling("deck.sag", chosen)
    } else {
      job.both_back("deck.sag", chosen)
    }

    expect (decision.text_at("status"), decision.json_at("certificates.issued"))
      == if chosen is :checker { ("settled", `["deck"]`) } else { ("revision_needed", "[]") }
  })
}

test "results that agree are unsettled while both are undermined" {
  with_server(() => {
    job = new_job()
    job.define("deck")
    job.submit(:designer, "deck", "load 10 kN; EI 1 MN*m2; sag 45 mm load EI")
    job.submit(:checker, "deck", "load 12 kN; EI 1.2 MN*m2; sag 45 mm load EI")
    _ = job.both_back("deck.load", :checker)
    _ = job.both_back("deck.EI", :designer)
    expect job.certificate("deck").text_at("status") == "unsettled"
    expect job.agenda() == "deck.sag |"
    agenda = job.chief.get("{job.path}/agenda")
    expect not agenda.json_at("first.0").contains("query")
    expect agenda.json_at("first.0.undermined_for") == `["designer","checker"]`
    expect job.query("deck.sag").json_at("rejected_inputs") == `["deck.EI","deck.load"]`

    revised = job.send(:designer, "deck", 2, "load 12 kN; EI 1 MN*m2; sag 45 mm load EI")
    expect revised.json_at("certificates.issued") == `["deck"]`
    expect job.rests_on("deck") == ["deck.EI", "deck.load, revised by the designer", "deck.sag"]
  })
}

test "a rejection reaches another part, through results that agree" {
  with_server(() => {
    job = new_job()
    for part in ["deck", "pier"] { job.define(part) }
    for (team, load, stress) in [(Team.designer, 10, 180), (:checker, 12, 216)] {
      job.submit(team, "deck", "load {load} kN")
      job.submit(team, "pier", "R 100 kN deck.load; stress {stress} MPa R")
    }

    _ = job.both_back("pier.stress", :designer)
    expect job.both_back("deck.load", :checker).json_at("certificates.issued") == `["deck"]`
    expect job.agenda() == "pier.stress |"
    expect job.query("pier.stress").text_at("current.query.status") == "revision_needed"
    comparison = job.chief.get("{job.path}/parts/pier/comparison")
    for at in 0..2 {
      expect comparison.json_at("quantities.{at}.undermined_for") == `["designer"]`
    }
  })
}

test "a figure is only undermined through its own team's inputs" {
  with_server(() => {
    job = new_job()
    job.define("deck")
    job.submit(:designer, "deck", "load 10 kN; sag 45 mm")
    job.submit(:checker, "deck", "load 12 kN; sag 54 mm load")
    _ = job.both_back("deck.load", :checker)
    expect job.both_back("deck.sag", :designer).json_at("certificates.issued") == `["deck"]`
    for quantity in ["deck.load", "deck.sag"] {
      expect job.query(quantity).json_at("current.undermined_for") == "[]"
    }
  })
}

test "no certificate is issued when a figure is chosen just as its input is rejected" {
  with_server(() => {
    job = sagging_deck(limit_mm: 60)
    choices = [("deck.load", Team.checker), ("deck.sag", :designer)]
    for (quantity, chosen) in choices { _ = job.answer(:designer, quantity, backs: chosen) }
    statuses = simulate(only: [], () => tasks.map_index(2, i => {
      job.answer(:checker, choices[i].0, backs: choices[i].1).status()
    }))

    expect statuses == [201, 201] and job.agenda() == "deck.sag |"
    expect job.chief.get("{job.path}/parts/deck/certificates").int_at("certificates.size") == 0
  })
}
