// Answers and rulings, and what sets them aside.
import tasks
import server/scenarios
import ../main { with_server }
import ../roles { Team }
import ./steps { disputed_deck, new_job }

with scenarios

test "a query is settled when both teams back one figure, and the next comes up" {
  with_server(() => {
    job = disputed_deck()
    expect job.answer(:checker, "deck.load", backs: :checker).text_at("status")
      == "awaiting_answers"
    expect job.agenda() == "deck.load | deck.sag"
    expect job.answer(:designer, "deck.load", backs: :checker).text_at("status") == "settled"
    expect job.agenda() == "deck.sag |"
    expect job.answer(:designer, "deck.load", backs: :designer).text_at("error")
      == "already_decided"

    // The loads still differ, so they may still be the cause.
    expect job.query("deck.sag").json_at("may_follow_from") == `["deck.load"]`
  })
}

test "a chief engineer rules only on a deadlock, and only once" {
  with_server(() => {
    job = disputed_deck()
    for team in Team.all {
      expect job.rule("deck.sag", adopts: team).text_at("error") == "not_deadlocked"
      expect job.answer(team, "deck.sag", backs: team).status() == 201
    }

    expect job.acting_as(job.designer).rule("deck.sag", adopts: :designer).status() == 403
    expect job.acting_as(job.chief).comment(:checker, "deck.sag", "Well?").status() == 403
    expect job.comment(:checker, "deck.sag", "See sheet 4.").text_at("status") == "deadlocked"

    expect job.rule("deck.sag", adopts: :checker).text_at("status") == "revision_needed"
    expect job.rule("deck.sag", adopts: :designer).text_at("error") == "not_deadlocked"
    expect job.query("deck.sag").text_at("discussion.2.text") == "See sheet 4."
    expect job.query("deck.sag").text_at("discussion.3.signed.name") == "acme-chief"
  })
}

test "revising an input sets a ruling aside, and an answer to the old figures is refused" {
  with_server(() => {
    job = disputed_deck()
    job.deadlock("deck.sag")
    ruled_on = job.rule("deck.sag", adopts: :designer).int_at("version")
    expect ruled_on == 3  // The bridge's changes so far are the criteria and the two sheets.

    job.submit(:designer, "deck", "load 10 kN; sag 49.9 mm load; unrelated 1 m")
    expect job.query("deck.sag").text_at("current.query.status") == "settled"

    job.submit(:designer, "deck", "load 12 kN; sag 49.9 mm load")
    expect job.query("deck.sag").text_at("current.query.status") == "awaiting_answers"
    expect job.query("deck.sag").int_at("discussion.size") == 3

    late = job.answer(:checker, "deck.sag", backs: :designer, version: ruled_on)
    expect late.text_at("error") == "wrong_version"
    expect job.answer(:checker, "deck.load", backs: :designer, version: ruled_on).status() == 404
  })
}

test "an answer is set aside when a sealed input comes into view" {
  with_server(() => {
    job = new_job()
    for part in ["deck", "pier"] { job.define(part) }
    job.submit(:designer, "deck", "weight 100 kN")
    job.submit(:designer, "pier", "load 50 kN deck.weight")
    job.submit(:checker, "pier", "load 60 kN")
    _ = job.both_back("pier.load", :designer)

    job.submit(:checker, "deck", "width 9 m")
    expect job.query("pier.load").text_at("current.query.status") == "awaiting_answers"
  })
}

// Whichever is saved first, the ruling mustn't end up approving a figure that the chief never saw.
test "a ruling that races with a revision doesn't certify the new figure" {
  with_server(() => {
    job = new_job()
    job.define("deck")
    job.submit(:designer, "deck", "load 10 kN")
    job.submit(:checker, "deck", "load 12 kN")
    job.deadlock("deck.load")

    seen = job.version("deck.load")
    statuses = simulate(only: [], () => tasks.map_index(2, i => match i {
      0 => job.send(:designer, "deck", 2, "load 5 kN").status()
      else => job.rule("deck.load", adopts: :designer, version: seen).status()
    }))

    expect statuses == [201, 201] or statuses == [201, 409]
    expect job.certificate("deck").text_at("status") == "unsettled"
    history = job.chief.get("{job.path}/parts/deck/certificates")
    expect history.int_at("certificates.size") == if statuses[1] == 201 { 1 } else { 0 }
  })
}

test "a discussion comes in pages, with the oldest first, and comments decide nothing" {
  with_server(() => {
    job = new_job()
    job.define("deck")
    job.submit(:designer, "deck", "a 1 m")
    job.submit(:checker, "deck", "a 1 kN")
    for text in ["one", "two", "three"] {
      expect job.comment(:checker, "deck.a", text).status() == 201
    }

    pages = job.pages("{job.path}/queries/deck.a", limit: 2).map(page => {
      List.filled_by(page.int_at("discussion.size"), at => page.text_at("discussion.{at}.text"))
    })

    expect pages == [["one", "two"], ["three"]]
    expect job.verdict("deck.a") == "different_dimensions original awaiting_answers"
    expect not job.query("deck.a").contains("checker_in_designer_unit")
  })
}

test "a discussion can still be read once its quantity is withdrawn" {
  with_server(() => {
    job = new_job()
    job.define("deck")
    job.submit(:designer, "deck", "load 10 kN; factor 2 1")
    job.submit(:checker, "deck", "load 10 kN")
    _ = job.both_back("deck.factor", :checker)
    expect job.query("deck.factor").text_at("current.query.status") == "revision_needed"

    job.submit(:designer, "deck", "load 10 kN")
    expect job.agenda() == "|" and job.query("deck.factor").int_at("discussion.size") == 2
    expect job.query("deck.other").status() == 404
  })
}
