// Figures that only one team needs to give, and the answers and rulings that contest them.
import tasks
import server/scenarios { kill, start }
import ../main { with_server }
import ../roles { Team }
import ./steps { Job, meter_each, new_job }

with scenarios

const checkers_loads = "L 40 m; g_k 100 kN/m; M_Ed 20000 kNm L g_k"

// The two calculations agree in full, but share only the name of the stress.
fn independent_deck() -> Job {
  job = new_job()
  job.define("deck")
  loads = "span 40 m; w_dead 100 kN/m; M_mid 20000 kNm span w_dead"
  job.submit(:designer, "deck", "{loads}; W_el 0.1 m3; stress 200 MPa M_mid W_el")
  job.submit(:checker, "deck", "{checkers_loads}; I 0.1 m4; y 1 m; stress 200 MPa M_Ed I y")
  expect job.agenda().count("deck.") == 9
  schedule = `{"span":{"checker":"L"},"M":{"designer":"M_mid","checker":"M_Ed"},"stress":{}}`
  job.define("deck", schedule: schedule)
  job
}

const buckling_unused = "I 0.1 m4; buckling 3 1 I; stress 200 MPa"
const buckling_used = "{buckling_unused} buckling"

// Only the checker has checked for buckling.
fn deck_with_extra_check() -> Job {
  job = new_job()
  job.define("deck", schedule: `{"stress":{}}`)
  job.submit(:designer, "deck", "stress 200 MPa")
  job.submit(:checker, "deck", buckling_unused)
  job
}

const with_k = "k 0.8 1; M 100 kNm k"

// Only the designer gives k, and derives M from it. There's no schedule yet.
fn deck_with_factor() -> Job {
  job = new_job()
  job.define("deck")
  job.submit(:designer, "deck", with_k)
  job.submit(:checker, "deck", "M 100 kNm")
  job
}

fn expect_only_query_on_k(job: Job) {
  expect job.certificate("deck").text_at("status") == "unsettled" and job.agenda() == "deck.k |"
  expect job.verdict("deck.k") == "designer_only original awaiting_answers"
  expect job.query("deck.k").json_at("current.is_working") == "false"
}

test "a schedule certifies two calculations that share no working, and a restart keeps that" {
  with_server(() => {
    job = independent_deck()
    for _ in 0..2 {
      expect job.agenda() == "|" and job.certificate("deck").int_at("number") == 1
      expect job.rests_on("deck") == [
        "deck.I, working",
        "deck.W_el, working",
        "deck.g_k, working",
        "deck.span, the checker's L",
        "deck.w_dead, working",
        "deck.y, working",
        "deck.M, the designer's M_mid, the checker's M_Ed",
        "deck.stress",
      ]
      expect job.chief.get("{job.path}/parts/deck/sheets/checker").text_at("results.L.value")
        == "40"
      expect job.query("deck.L").status() == 404
      expect job.query("deck.y").json_at("current.is_working") == "true"
      kill()
      start([])
    }
  })
}

test "a disagreement is traced through own names, and never to working" {
  with_server(() => {
    job = independent_deck()
    loads = "L 44 m; g_k 100 kN/m; M_Ed 24200 kNm L g_k"
    expect job.send(:checker, "deck", 2, "{loads}; I 0.1 m4; y 1 m; stress 242 MPa M_Ed I y")
        .json_at("certificates")
      == `{"reopened":["deck"],"issued":[]}`
    expect job.agenda() == "deck.span | deck.M deck.stress"
    expect job.verdict("deck.span") == "beyond_tolerance original awaiting_answers"
    expect job.query("deck.stress").json_at("may_follow_from") == `["deck.span","deck.M"]`
  })
}

test "a disagreement that comes from working is original" {
  with_server(() => {
    job = independent_deck()
    job.submit(:checker, "deck", "{checkers_loads}; I 0.08 m4; y 1 m; stress 250 MPa M_Ed I y")
    expect job.agenda() == "deck.stress |"
    expect job.verdict("deck.stress") == "beyond_tolerance original awaiting_answers"
  })
}

test "revising working reopens a certificate" {
  with_server(() => {
    job = independent_deck()
    results = "{checkers_loads}; I 0.1 m4; y 1000 mm; stress 200 MPa M_Ed I y"
    expect job.send(:checker, "deck", 2, results).json_at("certificates")
      == `{"reopened":["deck"],"issued":["deck"]}`
    expect job.rests_on("deck").filter(row => row.contains("revised"))
      == ["deck.y, working, revised by the checker"]
  })
}

test "a figure is only working while its team uses it, and while it isn't rejected" {
  with_server(() => {
    job = deck_with_extra_check()
    expect job.agenda() == "deck.buckling |"
    expect job.verdict("deck.buckling") == "checker_only original awaiting_answers"
    expect job.send(:checker, "deck", 2, buckling_used).json_at("certificates.issued") == `["deck"]`
    expect job.send(:checker, "deck", 3, buckling_unused).json_at("certificates")
      == `{"reopened":["deck"],"issued":[]}`
    expect job.agenda() == "deck.buckling |"

    _ = job.both_back("deck.buckling", :designer)
    expect job.send(:checker, "deck", 4, buckling_used).json_at("certificates.issued") == `[]`
    expect job.query("deck.buckling").json_at("current.is_working") == "false"
    expect job.verdict("deck.buckling") == "checker_only original revision_needed"
    expect job.query("deck.stress").json_at("current.undermined_for") == `["checker"]`
  })
}

test "a figure with a limit isn't working, and nor is one in a part with no schedule" {
  with_server(() => {
    job = deck_with_extra_check()
    job.submit(:checker, "deck", buckling_used)
    limits = `{"buckling":{"at_least":4,"unit":"1"}}`
    job.define("deck", limits: limits, schedule: `{"stress":{}}`)
    expect job.verdict("deck.buckling") == "checker_only original revision_needed"
    job.define("deck", schedule: `{}`)
    expect job.agenda() == "deck.I | deck.buckling"
  })
}

test "a query returns with its answers, and reopens another part that rests on it" {
  with_server(() => {
    job = deck_with_extra_check()
    job.define("pier")
    job.submit(:designer, "pier", "R 100 kN")
    job.submit(:checker, "pier", "R 100 kN deck.buckling")
    expect job.agenda() == "deck.buckling |"  // A use in another part doesn't make it working.
    expect job.answer(:checker, "deck.buckling", backs: :checker).status() == 201

    seen = job.version("deck.buckling")
    expect job.send(:checker, "deck", 2, buckling_used).json_at("certificates.issued")
      == `["deck","pier"]`
    expect job.answer(:designer, "deck.buckling", backs: :designer, version: seen).status() == 404

    expect job.send(:checker, "deck", 3, buckling_unused).json_at("certificates.reopened")
      == `["deck","pier"]`
    expect job.answer(:designer, "deck.buckling", backs: :checker).json_at("certificates.issued")
      == `["deck","pier"]`
  })
}

test "working that's undermined is on the agenda, with no query" {
  with_server(() => {
    job = new_job()
    job.define("deck", schedule: `{"load":{},"stress":{}}`)
    job.submit(:designer, "deck", "load 10 kN; M 100 kNm load; stress 200 MPa M")
    job.submit(:checker, "deck", "load 12 kN; stress 240 MPa load")
    expect job.query("deck.stress").json_at("may_follow_from") == `["deck.load"]`
    for quantity in ["deck.load", "deck.stress"] { _ = job.both_back(quantity, :checker) }
    expect job.certificate("deck").text_at("status") == "unsettled"
    expect job.agenda() == "deck.M |"
    agenda = job.chief.get("{job.path}/agenda")
    expect agenda.json_at("first.0.undermined_for") == `["designer"]`
    expect not agenda.body.contains("query")

    revised = "load 12 kN; M 120 kNm load; stress 240 MPa M"
    expect job.send(:designer, "deck", 2, revised).json_at("certificates.issued") == `["deck"]`
  })
}

test "a figure that was ruled against isn't working, until its query is decided for its team" {
  with_server(() => {
    job = deck_with_factor()
    _ = job.adopt_by_ruling("deck.k", :checker)
    job.define("deck", schedule: `{"M":{}}`)
    expect_only_query_on_k(job)

    kill()
    start([])
    expect_only_query_on_k(job)
    job.define("deck", schedule: `{"M":{}}`, negligible: meter_each(["x"]))
    expect_only_query_on_k(job)
    job.submit(:designer, "deck", "k 0.80 1; M 100 kNm k")
    expect_only_query_on_k(job)

    job.submit(:designer, "deck", "M 100 kNm")
    expect job.certificate("deck").text_at("status") == "certified"
    job.submit(:designer, "deck", with_k)
    expect_only_query_on_k(job)

    expect job.both_back("deck.k", :designer).json_at("certificates.issued") == `["deck"]`
    expect job.send(:designer, "deck", 5, "k 0.81 1; M 100 kNm k").json_at("certificates")
      == `{"reopened":["deck"],"issued":["deck"]}`
    expect job.rests_on("deck")
      == ["deck.k, working, revised by the designer", "deck.M, revised by the designer"]
  })
}

test "a team can't end a deadlock by using its figure" {
  with_server(() => {
    job = new_job()
    job.define("deck", schedule: `{"M":{}}`)
    job.submit(:designer, "deck", "buckling 3 1; M 100 kNm")
    job.submit(:checker, "deck", "M 100 kNm")
    job.deadlock("deck.buckling")

    job.submit(:designer, "deck", "buckling 3 1; M 100 kNm buckling")
    expect job.certificate("deck").text_at("status") == "unsettled"
    expect job.verdict("deck.buckling") == "designer_only original deadlocked"
    expect job.rule("deck.buckling", adopts: :designer).json_at("certificates.issued") == `["deck"]`
  })
}

test "one answer for the other team contests a figure, whoever gave it, and even if it's changed" {
  (team, is_changed) = (each(Team.all), each(false, true))
  with_server(() => {
    job = deck_with_factor()
    expect job.answer(team, "deck.k", backs: :checker).status() == 201
    if is_changed {
      expect job.answer(team, "deck.k", backs: :designer).status() == 201
    }

    job.define("deck", schedule: `{"M":{}}`)
    expect_only_query_on_k(job)
    expect job.query("deck.M").json_at("current.undermined_for") == "[]"
  })
}

test "a comment doesn't contest a figure, and nor does an answer that backs it" {
  with_server(() => {
    job = deck_with_factor()
    expect job.answer(:designer, "deck.k", backs: :designer).status() == 201
    expect job.comment(:checker, "deck.k", "Where is this from?").status() == 201
    job.define("deck", schedule: `{"M":{}}`)
    expect job.rests_on("deck") == ["deck.k, working", "deck.M"]
  })
}

test "a figure can be contested before its team has given it" {
  with_server(() => {
    job = new_job()
    job.define("deck", schedule: `{"M":{}}`)
    job.submit(:designer, "deck", "M 100 kNm")
    job.submit(:checker, "deck", "M 100 kNm; k 1 1")
    expect job.answer(:checker, "deck.k", backs: :checker).status() == 201
    job.submit(:checker, "deck", "M 100 kNm")
    expect job.certificate("deck").text_at("status") == "certified"

    expect job.send(:designer, "deck", 2, with_k).json_at("certificates")
      == `{"reopened":["deck"],"issued":[]}`
    expect_only_query_on_k(job)
  })
}

test "a figure under a new name starts afresh, and the other team's stays contested" {
  with_server(() => {
    job = new_job()
    job.define("deck", schedule: `{"M":{}}`)
    job.submit(:designer, "deck", with_k)
    job.submit(:checker, "deck", "k 1 1; M 100 kNm k")
    job.deadlock("deck.k")

    job.submit(:checker, "deck", "k2 1 1; M 100 kNm k2")
    expect_only_query_on_k(job)
    expect job.query("deck.k2").json_at("current.is_working") == "true"
  })
}

test "when an answer races with a sheet that uses its figure, it's refused or the query stays" {
  with_server(() => {
    job = deck_with_extra_check()
    seen = job.version("deck.buckling")
    statuses = simulate(only: [], () => tasks.map_index(2, i => match i {
      0 => job.send(:checker, "deck", 2, buckling_used).status()
      else => job.answer(:designer, "deck.buckling", backs: :designer, version: seen).status()
    }))

    expect statuses == [201, 201] or statuses == [201, 404]
    expect (job.certificate("deck").text_at("status") == "certified") == (statuses[1] == 404)
  })
}
