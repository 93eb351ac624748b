// When certificates are issued and reopened, and what they show.
import server/scenarios
import ../main { with_server }
import ../roles { Team }
import ./steps { Job, disputed_deck, new_job }

with scenarios

// The deck is certified, only the checker has submitted the pier, and nobody has the tower.
fn partly_submitted_bridge() -> Job {
  job = new_job()
  for part in ["deck", "pier", "tower"] { job.define(part) }
  for team in Team.all { job.submit(team, "deck", "a 1 m") }
  job.submit(:checker, "pier", "a 1 m")
  job
}

test "a bridge shows each part's status, and a sealed part has no certificate" {
  with_server(() => {
    job = partly_submitted_bridge()
    overview = job.chief.get(job.path)
    expect List.filled_by(overview.int_at("parts.size"), at => overview.json_at("parts.{at}")) == [
      `{"part":"deck","status":"certified","submitted_by":["designer","checker"]}`,
      `{"part":"pier","status":"sealed","submitted_by":["checker"]}`,
      `{"part":"tower","status":"sealed","submitted_by":[]}`,
    ]
    expect job.certificate("pier").body == `{"status":"sealed","rests_on":[],"unsettled":[]}`
    expect job.chief.get("{job.path}/parts/pier/certificates").json_at("certificates") == "[]"
  })
}

test "each page of a part that doesn't exist gets 404" {
  with_server(() => {
    job = partly_submitted_bridge()
    for reader in [job.chief, job.designer, job.checker] {
      for page in ["", "/comparison", "/certificate", "/certificates", "/sheets/designer"] {
        expect reader.get("{job.path}/parts/cable{page}").status() == 404
      }
    }
  })
}

test "a part is certified once its queries are settled, on figures that meet its limits" {
  with_server(() => {
    job = disputed_deck()
    job.deadlock("deck.sag")
    _ = job.rule("deck.sag", adopts: :designer)
    expect job.certificate("deck").text_at("status") == "unsettled"
    expect job.certificate("deck").text_at("unsettled.0.quantity") == "deck.load"

    _ = job.answer(:designer, "deck.load", backs: :designer)
    expect job.answer(:checker, "deck.load", backs: :designer).json_at("certificates.issued")
      == `["deck"]`
    certified = job.certificate("deck")
    expect certified.text_at("status") == "certified" and certified.int_at("number") == 1
    expect certified.text_at("rests_on.1.designer") == "49.9 mm"
    expect certified.text_at("rests_on.1.positions.ruling") == "designer"

    // Both figures break the new limit, and no agreement can excuse that.
    job.define("deck", limits: `{"sag":{"at_most":40,"unit":"mm"}}`)
    for team in Team.all {
      expect job.answer(team, "deck.load", backs: :designer).status() == 201
      expect job.answer(team, "deck.sag", backs: :designer).status() == 409
    }

    expect job.certificate("deck").text_at("status") == "unsettled"
  })
}

test "revising a quantity reopens the certificates that depend on it, and no others" {
  with_server(() => {
    job = new_job()
    for (part, results) in [
      ("deck", "weight 100 kN; width 9 m"),
      ("pier", "load 50 kN deck.weight"),
      ("footing", "pressure 5 kPa pier.load"),
      ("parapet", "length 9 m deck.width"),
    ] {
      job.define(part)
      for team in Team.all { job.submit(team, part, results) }
    }

    // The new weight still agrees, so the deck gets a new certificate at once.
    reply = job.send(:checker, "deck", 2, "weight 101 kN; width 9 m")
    expect reply.json_at("certificates.reopened") == `["deck","footing","pier"]`
    expect reply.json_at("certificates.issued") == `["deck"]`
    expect job.certificate("parapet").int_at("number") == 1
    expect job.certificate("footing").text_at("unsettled.0.quantity") == "pier.load"
    expect job.chief.get(job.path).text_at("parts.1.status") == "unsettled"

    reply_to_confirming = job.send(:checker, "pier", 2, "load 50 kN deck.weight")
    expect reply_to_confirming.json_at("certificates.issued") == `["footing","pier"]`
    history = job.designer.get("{job.path}/parts/footing/certificates")
    expect history.int_at("certificates.0.number") == 2
    expect history.text_at("certificates.1.certificate.reopened.part") == "deck"
    expect history.text_at("certificates.1.certificate.reopened.signed.name") == "acme-checker"
  })
}

test "withdrawing a certified figure reopens its certificate" {
  with_server(() => {
    job = new_job()
    job.define("deck")
    job.submit(:designer, "deck", "load 10 kN; factor 2 1")
    job.submit(:checker, "deck", "load 10 kN")
    _ = job.both_back("deck.factor", :designer)
    expect job.send(:designer, "deck", 2, "load 10 kN").json_at("certificates.reopened")
      == `["deck"]`
  })
}

// This runs with a crash, a power loss, a full disk or a failed sync at each write in turn.
test "whatever fails, a revision is saved along with its reopenings, or not at all" {
  with_server(() => {
    job = new_job()
    for (part, results) in [("deck", "weight 100 kN"), ("pier", "load 50 kN deck.weight")] {
      job.define(part)
      for team in Team.all { job.submit(team, part, results) }
    }

    reply = simulate(() => job.send(:checker, "deck", 2, "weight 120 kN"))
    is_saved = job.chief.get("{job.path}/parts/deck/sheets/checker").int_at("revision") == 2
    if reply.end is :status(201) { expect is_saved }
    for part in ["deck", "pier"] {
      expect job.certificate(part).text_at("status")
        == if is_saved { "unsettled" } else { "certified" }
    }

    expect job.send(:checker, "deck", 2, "weight 120 kN").status()
      == if is_saved { 409 } else { 201 }
  })
}

test "a part's certificates come in pages, with the newest first" {
  with_server(() => {
    job = new_job()
    job.define("deck")
    job.submit(:checker, "deck", "a 100 m")
    for value in ["100", "100.1", "100.2", "100.3", "100.4"] {
      job.submit(:designer, "deck", "a {value} m")
    }

    path = "{job.path}/parts/deck/certificates"
    pages = job.pages(path, limit: 2).map(page => {
      List.filled_by(page.int_at("certificates.size"), at => {
        is_reopened = page.json_at("certificates.{at}.certificate").contains("reopened")
        "{page.int_at("certificates.{at}.number")} {if is_reopened { "reopened" } else { "stands" }}"
      })
    })

    expect pages == [["5 stands", "4 reopened"], ["3 reopened", "2 reopened"], ["1 reopened"]]
    for (limit, status) in [(200, 200), (0, 400), (201, 400)] {
      expect job.chief.get("{path}?limit={limit}").status() == status
    }
  })
}

test "a certificate names the criteria and the sheets that it was issued on" {
  with_server(() => {
    job = new_job()
    for tolerance in ["1", "2"] { job.define("deck", tolerance: tolerance) }
    for load in 7..=10 { job.submit(:designer, "deck", "load {load} kN") }
    for load in ["12", "11", "10.1"] { job.submit(:checker, "deck", "load {load} kN") }

    // Sending the same figures again revises nothing.
    job.submit(:designer, "deck", "load 10 kN")
    certified = job.certificate("deck")
    expect certified.int_at("number") == 1
    expect certified.int_at("certificate.criteria_revision") == 2
    expect certified.int_at("certificate.designer_revision") == 4
    expect certified.int_at("certificate.checker_revision") == 3
    expect certified.text_at("rests_on.0.checker") == "10.1 kN"
  })
}

test "a certificate lists inputs first, and then goes by name" {
  with_server(() => {
    job = new_job()
    job.define("deck")
    for team in Team.all {
      job.submit(team, "deck", "z 1 m; b 1 m z; a 1 m b; c 1 m; B 1 m")
    }

    expect job.rests_on("deck") == ["deck.B", "deck.c", "deck.z", "deck.b", "deck.a"]
  })
}

test "a certificate keeps its order when a sheet lists the same results in another" {
  with_server(() => {
    job = new_job()
    job.define("deck")
    for team in Team.all { job.submit(team, "deck", "a 1 m; b 1 m; c 1 m") }
    issued = job.certificate("deck")
    job.submit(:designer, "deck", "c 1 m; a 1 m; b 1 m")
    expect job.certificate("deck").body == issued.body
  })
}

test "a certificate keeps the decision that it was issued on, while its figure is working or not" {
  is_ruled = each(false, true)
  with_server(() => {
    job = new_job()
    job.define("deck", schedule: `{"M":{}}`)
    job.define("pier")
    job.submit(:designer, "deck", "k 0.8 1; M 100 kNm")
    job.submit(:checker, "deck", "M 100 kNm")
    job.submit(:designer, "pier", "R 5 kN deck.k")
    job.submit(:checker, "pier", "R 5 kN")
    decision = if is_ruled {
      job.adopt_by_ruling("deck.k", :designer)
    } else {
      job.both_back("deck.k", :designer)
    }

    expect decision.json_at("certificates.issued") == `["deck","pier"]`
    issued = job.certificate("pier")
    expect issued.text_at("rests_on.0.positions.designer") == "designer"
    for (revision, results, is_working) in [
      (2, "k 0.8 1; M 100 kNm k", true),
      (3, "k 0.8 1; M 100 kNm", false),
    ] {
      expect job.send(:designer, "deck", revision, results).json_at("certificates")
        == `{"reopened":["deck"],"issued":["deck"]}`
      expect job.query("deck.k").json_at("current.is_working") == "{is_working}"
      expect job.certificate("pier").body == issued.body
    }
  })
}

test "a certificate shows that a check was copied, and so do those that rest on it" {
  with_server(() => {
    job = new_job()
    for part in ["deck", "pier"] { job.define(part) }
    job.submit(:designer, "deck", "load 90 kN")
    job.submit(:designer, "deck", "load 100 kN; M 200 kNm load")
    job.submit(:checker, "deck", "x 1 1")
    job.submit(:checker, "deck", "load 100 kN; M 200 kNm load")
    expect job.certificate("deck").text_at("status") == "certified"
    expect job.rests_on("deck")
      == ["deck.load, revised by the checker", "deck.M, revised by the checker"]

    for team in [Team.designer, :checker, :checker] {
      job.submit(team, "pier", "R 50 kN deck.load")
    }

    expect job.rests_on("pier") == ["deck.load, revised by the checker", "pier.R"]
  })
}

test "a certificate shows a figure that was changed back, or that one team withdrew" {
  with_server(() => {
    job = new_job()
    job.define("deck")
    for team in Team.all { job.submit(team, "deck", "back 1 m; gone 2 m; kept 3 m") }
    for team in [Team.checker, :designer] {
      job.submit(team, "deck", "back 9 m; gone 2 m; kept 3 m")
    }

    job.submit(:checker, "deck", "back 1 m; kept 3 m")
    job.submit(:designer, "deck", "back 1 m; gone 2 m; kept 3 m")

    // Amending the criteria revises no figure, and hides no revision.
    job.define("deck", tolerance: "3")
    _ = job.both_back("deck.gone", :designer)
    expect job.rests_on("deck") == [
      "deck.back, revised by the designer, revised by the checker",
      "deck.gone, revised by the checker",
      "deck.kept",
    ]
  })
}
