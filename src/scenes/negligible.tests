// Differences that a part's criteria say aren't worth discussing.
import server/scenarios { kill, start }
import ../main { with_server }
import ../roles { Team }
import ./steps { Job, disputed_deck, meter_each, new_job }

with scenarios

const half_a_knm = `{"M_end":{"value":0.5,"unit":"kNm"}}`

// In order of name. Nothing may be left till later.
fn first_on_agenda(job: Job) -> List<Text> {
  agenda = job.agenda()
  expect agenda.ends_with("|")
  agenda.trim_suffix("|").words().map(quantity => Text(quantity)).sorted()
}

test "a negligible difference certifies a part, until its entry is taken away" {
  with_server(() => {
    job = new_job()
    deck = "{job.path}/parts/deck"
    job.define("deck")
    job.submit(:designer, "deck", "load 10 kN; M_end 0 kNm load")
    job.submit(:checker, "deck", "load 10 kN; M_end 1e-9 kNm load")
    expect job.verdict("deck.M_end") == "beyond_tolerance original awaiting_answers"

    for _ in 0..2 {
      expect job.send_criteria("deck", negligible: half_a_knm).int_at("revision") == 2
      for _ in 0..2 {
        expect job.agenda() == "|" and job.certificate("deck").text_at("status") == "certified"
        expect job.certificate("deck").int_at("number") == 1
        shown = job.checker.get(deck)
        expect shown.int_at("revision") == 2
        expect shown.json_at("criteria.negligible") == `{"M_end":{"value":"0.5","unit":"kNm"}}`
        kill()
        start([])
      }
    }

    job.define("deck")
    expect job.certificate("deck").text_at("status") == "unsettled"
    expect job.verdict("deck.M_end") == "beyond_tolerance original awaiting_answers"
    expect job.checker.get(deck).json_at("criteria.negligible") == `{}`
    expect job.send_criteria("deck", negligible: `{}`).int_at("revision") == 3
    expect job.checker.get("{deck}?revision=2").text_at("criteria.negligible.M_end.value") == "0.5"
  })
}

test "results agree if they're within the entry, in any unit, or within the tolerance" {
  (designer, checker, is_agreed) = each(
    ("0 mm", "25.4 mm", true),
    ("-12.7 mm", "0.5 in", true),
    ("10 m", "10.1 m", true),
    ("0 mm", "25.4001 mm", false),
    ("-13 mm", "13 mm", false),
  )

  with_server(() => {
    job = new_job()
    job.define("deck", negligible: `{"gap":{"value":1,"unit":"in"}}`)
    job.submit(:designer, "deck", "gap {designer}")
    job.submit(:checker, "deck", "gap {checker}")
    expect (job.certificate("deck").text_at("status") == "certified") == is_agreed
    if not is_agreed {
      expect job.verdict("deck.gap") == "beyond_tolerance original awaiting_answers"
    }
  })
}

test "an entry applies only to its own quantity, in its own part" {
  with_server(() => {
    job = new_job()
    job.define("deck", negligible: `{"shift":{"value":1,"unit":"mm"}}`)
    job.define("pier")
    job.submit(:designer, "deck", "shift 0.1 mm; M 100 kNm shift; sway 0.1 mm")
    job.submit(:checker, "deck", "shift 0.9 mm; M 120 kNm shift; sway 0.9 mm")
    job.submit(:designer, "pier", "shift 0.1 mm")
    job.submit(:checker, "pier", "shift 0.9 mm")
    expect first_on_agenda(job) == ["deck.M", "deck.sway", "pier.shift"]
    for quantity in first_on_agenda(job) {
      expect job.verdict(quantity) == "beyond_tolerance original awaiting_answers"
    }
  })
}

test "an entry applies only if both teams gave its quantity in its dimension" {
  with_server(() => {
    job = new_job()
    job.define("deck", negligible: meter_each(["a", "b", "c", "d"]))
    job.submit(:designer, "deck", "a 0 kN; b 0 m; c 0 m")
    job.submit(:checker, "deck", "a 0.5 N; b 0 kN")
    expect first_on_agenda(job) == ["deck.a", "deck.b", "deck.c"]
    expect job.verdict("deck.a") == "beyond_tolerance original awaiting_answers"
    expect job.verdict("deck.b") == "different_dimensions original awaiting_answers"
    expect job.verdict("deck.c") == "designer_only original awaiting_answers"
  })
}

test "an entry goes by the name that results count as, and leaves working alone" {
  with_server(() => {
    job = new_job()
    job.define("deck")
    job.submit(:designer, "deck", "M_end 0 kNm")
    job.submit(:checker, "deck", "e 2 mm; M0 0.2 kNm e")
    schedule = `{"M_end":{"checker":"M0"}}`
    entries = `{"M0":{"value":0.5,"unit":"kNm"},"e":{"value":1,"unit":"mm"}}`
    job.define("deck", schedule: schedule, negligible: entries)
    expect job.agenda() == "deck.M_end |"
    expect job.verdict("deck.M_end") == "beyond_tolerance original awaiting_answers"

    job.define("deck", schedule: schedule, negligible: entries.replace("M0", "M_end"))
    expect job.certificate("deck").text_at("status") == "certified"
    expect job.rests_on("deck") == ["deck.e, working", "deck.M_end, the checker's M0"]
  })
}

test "a negligible difference excuses nothing about a limit" {
  with_server(() => {
    job = new_job()
    limits = `{"crack":{"at_most":0.3,"unit":"mm"}}`
    job.define("deck", limits: limits, negligible: meter_each(["crack"]))
    job.submit(:designer, "deck", "crack 0.2 mm")
    job.submit(:checker, "deck", "crack 0.4 mm")
    expect job.verdict("deck.crack") == "opposite_sides_of_limit original awaiting_answers"
    job.submit(:designer, "deck", "crack 0.5 mm")
    expect job.verdict("deck.crack") == "limit_not_met original revision_needed"
    expect job.certificate("deck").text_at("status") == "unsettled"
  })
}

test "amending an entry sets answers aside, and reopens the parts that rest on its part" {
  with_server(() => {
    job = disputed_deck()
    job.define("pier")
    for team in Team.all { job.submit(team, "pier", "R 100 kN deck.load") }
    for quantity in ["deck.load", "deck.sag"] { _ = job.both_back(quantity, :designer) }
    expect job.certificate("pier").text_at("status") == "certified"

    limits = `{"sag":{"at_most":50,"unit":"mm"}}`
    expect job.send_criteria("deck", limits: limits, negligible: half_a_knm).int_at("revision") == 2
    expect job.verdict("deck.load") == "beyond_tolerance original awaiting_answers"
    for part in ["deck", "pier"] {
      expect job.certificate(part).text_at("status") == "unsettled"
    }
  })
}

test "a malformed entry is refused and saves nothing, and so are over 200" {
  with_server(() => {
    job = new_job()
    job.define("deck")
    for entry in [
      `{"value":-1,"unit":"mm"}`,
      `{"value":"-1e-60","unit":"mm"}`,
      `{"value":1,"unit":"furlong"}`,
      `{"value":1,"unit":"kNm2"}`,
      `{"value":1}`,
      `{"unit":"mm"}`,
      `{"value":1,"unit":"mm","derived_from":[]}`,
      `1`,
      `null`,
    ] {
      expect job.send_criteria("deck", negligible: "\{\"gap\":{entry}}").status() == 400
    }

    names = List.filled_by(201, at => "q{at}")
    expect job.send_criteria("deck", negligible: meter_each(names)).status() == 400
    expect job.send_criteria("deck", negligible: meter_each(["deck.gap"])).status() == 400
    expect job.send_criteria("deck", negligible: meter_each(["gap", "gap"])).status() == 400
    expect job.chief.get("{job.path}/parts/deck").int_at("revision") == 1

    expect job.send_criteria("deck", negligible: `{"gap":{"value":0,"unit":"mm"}}`)
        .int_at("revision")
      == 2
    expect job.send_criteria("deck", negligible: meter_each(names[..200])).int_at("revision") == 3
    expect job.send_criteria("deck", negligible: meter_each(names[..200].reversed()))
        .int_at("revision")
      == 3
  })
}
