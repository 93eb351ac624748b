// Which results agree, and the order in which to discuss the rest.
import server/scenarios
import ../main { with_server }
import ./steps { new_job }

with scenarios

test "a comparison converts units, lists inputs first, and shows where derivations differ" {
  with_server(() => {
    job = new_job()
    job.define(
      "deck",
      limits: `{"sag":{"at_most":2,"unit":"in"},"stress":{"at_most":355,"unit":"MPa"}}`,
    )
    job.submit(:designer, "deck", "sag 50.8 mm load span; load 10 kN/m span; span 30.48 m")
    expect job.designer.get("{job.path}/parts/deck/comparison").text_at("error") == "sealed"

    job.submit(:checker, "deck", "sag 2.0001 in load; load 12 N/mm span; span 100 ft")
    reply = job.chief.get("{job.path}/parts/deck/comparison")
    expect reply.text_at("quantities.0.quantity") == "deck.stress"
    expect reply.text_at("quantities.0.query.reason") == "missing"
    expect reply.text_at("quantities.1.quantity") == "deck.span"
    expect reply.json_at("quantities.1.checker_in_designer_unit") == "30.48"
    expect not reply.json_at("quantities.1").contains("query")
    expect reply.text_at("quantities.2.query.reason") == "beyond_tolerance"
    expect reply.text_at("quantities.2.query.origin") == "original"
    expect reply.text_at("quantities.3.query.reason") == "opposite_sides_of_limit"
    expect reply.text_at("quantities.3.query.origin") == "may_follow"
    expect reply.json_at("quantities.3.inputs_only_of_designer") == `["deck.span"]`
  })
}

test "a stiffness in MNm2 is refused, and one in MN*m2 is compared" {
  with_server(() => {
    job = new_job()
    job.define("deck")
    refused = job.send(:designer, "deck", 1, "EI 1 MNm2")
    expect refused.status() == 400 and refused.text_at("field") == "results.EI.unit"
    expect job.send_criteria("deck", limits: `{"EI":{"at_least":1,"unit":"kNm2"}}`).status() == 400

    job.submit(:designer, "deck", "EI 1 MN*m2")
    job.submit(:checker, "deck", "EI 1e6 kN*m2")
    expect job.certificate("deck").text_at("status") == "unsettled"
    job.submit(:checker, "deck", "EI 1000 kN*m2")
    expect job.certificate("deck").text_at("status") == "certified"
  })
}

test "each part is judged by its own tolerance, as it now stands" {
  with_server(() => {
    job = new_job()

    // In each part, one result is exactly at the tolerance and the other is just beyond it.
    for (part, tolerance, at, beyond) in [
      ("bearing", "0", "100.0", "99.999"),
      ("cable", "0.5", "99.5", "99.499"),
      ("deck", "10", "90", "89.999"),
      ("earth", "100", "0", "-0.001"),
    ] {
      job.define(part, tolerance: tolerance)
      job.submit(:designer, part, "at 100 kN; beyond 100 kN")
      job.submit(:checker, part, "at {at} kN; beyond {beyond} kN")
      expect job.query("{part}.beyond").text_at("current.query.reason") == "beyond_tolerance"
    }

    expect job.agenda().words().list().sorted()
      == ["bearing.beyond", "cable.beyond", "deck.beyond", "earth.beyond", "|"]

    job.define("cable", tolerance: "0.501")
    expect job.certificate("cable").text_at("status") == "certified"
    job.define("cable", tolerance: "0.499")
    expect job.certificate("cable").int_at("unsettled.size") == 2
  })
}

test "a limit applies to its own quantity in its own part, whatever the tolerance" {
  with_server(() => {
    job = new_job()
    job.define("deck", tolerance: "100", limits: `{"sag":{"at_most":50,"unit":"mm"}}`)
    job.define("pier", tolerance: "100", limits: `{"gap":{"at_least":5,"unit":"cm"}}`)
    hair = "0".repeat(30)
    for part in ["deck", "pier"] {
      job.submit(:designer, part, "sag 50 mm; gap 50 mm")
      job.submit(:checker, part, "sag 0.05{hair}1 m; gap 0.04{hair.replace("0", "9")} m")
    }

    expect job.agenda().words().list().sorted() == ["deck.sag", "pier.gap", "|"]
    for quantity in ["deck.sag", "pier.gap"] {
      expect job.query(quantity).text_at("current.query.reason") == "opposite_sides_of_limit"
    }
  })
}

test "the agenda starts at the earliest divergence, and moves on as teams revise" {
  with_server(() => {
    job = new_job()
    for part in ["pier", "deck"] { job.define(part) }
    job.submit(:designer, "deck", "density 25 kN/m3; weight 500 kN density")
    job.submit(:designer, "pier", "load 250 kN deck.weight")
    expect job.agenda() == "|"

    job.submit(:checker, "pier", "load 300 kN")
    expect job.agenda() == "deck.weight | pier.load"
    expect job.checker.get("{job.path}/agenda").json_at("first.0.is_sealed") == "true"

    job.submit(:checker, "deck", "density 30 kN/m3; weight 600 kN density")
    expect job.agenda() == "deck.density | deck.weight pier.load"

    job.submit(:designer, "deck", "density 30 kN/m3; weight 600 kN density")
    expect job.agenda() == "pier.load |"
    expect job.checker.get("{job.path}/agenda").json_at("first.0.outdated_for") == `["designer"]`

    job.submit(:designer, "pier", "load 300 kN deck.weight")
    expect job.agenda() == "|"
  })
}
