// Scheduled quantities, and the teams' own names for them.
import tasks
import server/scenarios
import ../main { with_server }
import ../roles { Team }
import ./steps { Job, disputed_deck, new_job, refusal_of }

with scenarios

// The designer's span is the checker's L.
fn differently_named_deck() -> Job {
  job = new_job()
  job.define("deck")
  job.submit(:designer, "deck", "span 40 m")
  job.submit(:checker, "deck", "L 40 m")
  job
}

test "only a revision settles a scheduled quantity that a team hasn't given" {
  with_server(() => {
    job = new_job()
    job.define("deck", schedule: `{"sag":{},"crack":{}}`)
    job.submit(:designer, "deck", "load 10 kN; sag 45 mm load")
    job.submit(:checker, "deck", "load 10 kN")
    expect job.verdict("deck.sag") == "designer_only original revision_needed"
    expect job.verdict("deck.crack") == "missing original revision_needed"
    refusal = job.answer(:checker, "deck.sag", backs: :designer)
    expect refusal.status() == 409 and refusal.text_at("error") == "already_decided"

    job.submit(:checker, "deck", "load 10 kN; sag 50 mm load; crack 0.2 mm")
    expect job.verdict("deck.crack") == "checker_only original revision_needed"
    expect job.both_back("deck.sag", :checker).text_at("status") == "settled"
    expect job.send(:designer, "deck", 2, "load 10 kN; sag 45 mm load; crack 0.2 mm")
        .json_at("certificates.issued")
      == `["deck"]`
  })
}

test "a schedule is amended like the other criteria, and an empty one is the same as none" {
  with_server(() => {
    job = disputed_deck()
    limits = `{"sag":{"at_most":50,"unit":"mm"}}`
    for quantity in ["deck.load", "deck.sag"] { _ = job.both_back(quantity, :designer) }
    expect job.send_criteria("deck", limits: limits, schedule: `{}`).int_at("revision") == 1
    expect job.certificate("deck").text_at("status") == "certified"

    expect job.send_criteria("deck", limits: limits, schedule: `{"sag":{}}`).int_at("revision") == 2
    expect job.certificate("deck").text_at("status") == "unsettled"
    expect job.verdict("deck.load") == "beyond_tolerance original awaiting_answers"

    deck = "{job.path}/parts/deck"
    expect job.checker.get(deck).json_at("criteria.schedule") == `{"sag":{}}`
    expect job.checker.get("{deck}?revision=1").json_at("criteria.schedule") == `{}`
  })
}

test "a part may have 200 scheduled quantities, and no more" {
  with_server(() => {
    job = new_job()
    for (count, status) in [(200, 200), (201, 400)] {
      entries = List.filled_by(count, at => "\"q{at}\":\{}").join(",")
      expect job.send_criteria("deck", schedule: "\{{entries}}").status() == status
    }
  })
}

test "a schedule is refused if a team couldn't give one of its quantities" {
  with_server(() => {
    job = new_job()
    job.define("deck")
    unreachable = `{"a":{"checker":"b"},"b":{}}`
    expect job.send_criteria("deck", schedule: unreachable).text_at("message")
      == "schedule.b: no result of the checker's could count as it"
    for part in ["deck", "pier"] {
      expect refusal_of(job.send_criteria(part, schedule: unreachable)) == "400 bad_request"
    }

    job.submit(:designer, "deck", "a 1 m; b 2 m")
    job.submit(:checker, "deck", "b 1 m; c 2 m")
    for schedule in [
      unreachable,
      `{"b":{},"a":{"designer":"b"}}`,
      `{"a":{"checker":"b"},"b":{"designer":"b"}}`,
      `{"a":{"checker":"b"},"b":{"checker":"c"},"c":{}}`,
    ] {
      expect refusal_of(job.send_criteria("deck", schedule: schedule)) == "400 bad_request"
    }

    chained = job.send_criteria("deck", schedule: `{"a":{"checker":"b"},"b":{"checker":"c"}}`)
    expect chained.int_at("revision") == 2
    expect job.certificate("deck").text_at("status") == "certified"
  })
}

test "two names can be swapped, and a schedule that's refused saves nothing" {
  with_server(() => {
    job = new_job()
    job.define("deck")
    job.submit(:designer, "deck", "a 1 m; b 2 m")
    swapped = `{"a":{"checker":"b"},"b":{"checker":"a"}}`
    expect refusal_of(job.send_criteria("deck", schedule: swapped)) == "409 not_open"
    expect refusal_of(job.send_criteria("pier", schedule: swapped)) == "409 not_open"
    expect refusal_of(job.send_criteria("deck", schedule: `{"a":{"designer":"a"}}`))
      == "409 not_open"
    expect job.send_criteria("deck", schedule: `{"a":{"checker":"b"},"c":{"checker":"b"}}`).status()
      == 400

    job.submit(:checker, "deck", "a 2 m; b 1 m")
    for malformed in [
      `{"a":{"checker":"b"},"c":{"checker":"b"}}`,
      `{"a":{"designer":"a"},"c":{"designer":"a"}}`,
      `{"a":{"chief":"b"}}`,
      `{"a":{"checker":"deck.b"}}`,
      `{"a":{"checker":""}}`,
      `{"a":{"checker":"b","checker":"c"}}`,
      `{"a":{},"a":{"checker":"c"}}`,
      `{"deck.a":{}}`,
      `{"a":"b"}`,
      `["a"]`,
    ] {
      expect job.send_criteria("deck", schedule: malformed).status() == 400
    }

    for clashing in [`{"a":{"checker":"b"}}`, `{"b":{"designer":"a"}}`] {
      expect refusal_of(job.send_criteria("deck", schedule: clashing)) == "422 name_clash"
    }

    expect job.chief.get("{job.path}/parts/deck").int_at("revision") == 1
    expect job.chief.get(job.path).int_at("parts.size") == 1

    for schedule in [swapped, `{"b":{"checker":"a"},"a":{"checker":"b"}}`] {
      expect job.send_criteria("deck", schedule: schedule).int_at("revision") == 2
      expect job.certificate("deck").int_at("number") == 1
    }

    job.define("deck")
    expect job.certificate("deck").text_at("status") == "unsettled"
    for quantity in ["deck.a", "deck.b"] {
      expect job.verdict(quantity) == "beyond_tolerance original awaiting_answers"
    }
  })
}

test "when a schedule races with a sheet that clashes with it, only one is saved" {
  with_server(() => {
    job = differently_named_deck()
    statuses = simulate(only: [], () => tasks.map_index(2, i => match i {
      0 => job.send_criteria("deck", schedule: `{"span":{"checker":"L"}}`).status()
      else => job.send(:checker, "deck", 2, "L 40 m; span 50 m").status()
    }))

    expect statuses == [200, 422] or statuses == [422, 201]
    expect (job.certificate("deck").text_at("status") == "certified") == (statuses[0] == 200)
  })
}

test "limits, and inputs from other parts, use the names that results count as" {
  with_server(() => {
    job = new_job()
    limits = `{"sag":{"at_most":50,"unit":"mm"}}`
    job.define("deck", limits: limits)
    job.define("pier")
    job.submit(:designer, "deck", "load 10 kN; d_max 49.9 mm load")
    job.submit(:checker, "deck", "F 10 kN; delta 50.1 mm F")
    job.submit(:designer, "pier", "R 100 kN deck.load")
    job.submit(:checker, "pier", "R 100 kN deck.F")
    expect job.certificate("pier").text_at("status") == "unsettled"

    schedule = `{"load":{"checker":"F"},"sag":{"designer":"d_max","checker":"delta"}}`
    expect job.send_criteria("deck", limits: limits, schedule: schedule)
        .json_at("criteria.schedule")
      == schedule
    expect job.rests_on("pier") == ["deck.load, the checker's F", "pier.R"]
    expect job.agenda() == "deck.sag |"
    expect job.verdict("deck.sag") == "opposite_sides_of_limit original awaiting_answers"
    comparison = job.chief.get("{job.path}/parts/pier/comparison")
    for team in Team.all {
      expect comparison.json_at("quantities.0.{team}.derived_from") == `["deck.load"]`
      expect comparison.json_at("quantities.0.inputs_only_of_{team}") == `[]`
    }

    sheet = job.chief.get("{job.path}/parts/pier/sheets/checker")
    expect sheet.json_at("results.R.derived_from") == `["deck.F"]`
    expect job.send(:checker, "pier", 2, "R 100 kN deck.load").text_at("error") == "unknown_input"

    expect job.send(:checker, "deck", 2, "F 10.1 kN; delta 50.1 mm F").json_at("certificates")
      == `{"reopened":["pier"],"issued":[]}`
    expect job.query("pier.R").json_at("current.outdated_for") == `["checker"]`
  })
}

test "remarks stay under their name, and a team may take up the scheduled name instead of its own" {
  with_server(() => {
    job = differently_named_deck()
    expect job.comment(:designer, "deck.L", "Is this the span?").status() == 201
    job.define("deck", schedule: `{"span":{"checker":"L"}}`)
    expect job.certificate("deck").json_at("rests_on.0.own_names") == `{"checker":"L"}`
    expect job.query("deck.span").json_at("current.own_names") == `{"checker":"L"}`
    expect job.query("deck.span").json_at("discussion") == `[]`
    expect job.query("deck.L").text_at("discussion.0.text") == "Is this the span?"
    expect not job.query("deck.L").body.contains("current")

    expect refusal_of(job.send(:checker, "deck", 2, "L 40 m; span 40 m")) == "422 name_clash"
    expect job.send(:checker, "deck", 2, "span 40 m").json_at("certificates")
      == `{"reopened":["deck"],"issued":["deck"]}`
    expect job.certificate("deck").json_at("rests_on.0.own_names") == `{}`
    expect job.rests_on("deck") == ["deck.span, revised by the checker"]
  })
}

test "withdrawing a result sets aside the answers on the quantity that it counted as" {
  with_server(() => {
    job = differently_named_deck()
    job.define("deck", schedule: `{"span":{"checker":"L"}}`)
    job.submit(:checker, "deck", "L 44 m")
    expect job.answer(:designer, "deck.span", backs: :designer).status() == 201
    job.submit(:checker, "deck", "width 9 m")
    expect job.verdict("deck.span") == "designer_only original revision_needed"
    expect job.query("deck.span").json_at("current.query.positions") == `{}`
    expect job.query("deck.span").json_at("current.own_names") == `{}`
  })
}

test "a certificate follows a team's own result, and not a withdrawn one that had its name" {
  with_server(() => {
    job = new_job()
    job.define("deck")
    job.submit(:designer, "deck", "span 40 m")
    job.submit(:checker, "deck", "L 40 m; span 44 m")
    job.submit(:checker, "deck", "L 40 m")
    job.define("deck", schedule: `{"span":{"checker":"L"}}`)
    expect job.rests_on("deck") == ["deck.span, the checker's L"]

    job.submit(:checker, "deck", "L 40.1 m")
    expect job.rests_on("deck") == ["deck.span, the checker's L, revised by the checker"]
  })
}
