// Nobody outside a team learns anything of its sheet while the part is sealed.
import server/scenarios
import server/two_worlds
import ../main { with_server }
import ./steps { Job, new_job }

with scenarios

// A checker who submits the deck opens it, and then rightly sees the secret. So the tests that try
// every route don't make up the checker's sheets.
const submit_route = "POST /bridges/:bridge/parts/:part/sheets"

// The checker sends sheets that leave the deck sealed.
fn probe_with_sheets(job: Job) {
  for (part, revision, results, status) in [
    ("deck", 2, "load 1 m", 409),
    ("deck", 1, "load 1 m span", 422),
    ("deck", 1, "span 1 m span", 422),
    ("pier", 2, "load 2 m deck.load", 422),
    ("pier", 2, "load 2 m deck.span", 422),
    ("pier", 2, "load 1 m", 201),
    ("pier", 3, "load 2 m", 201),
  ] {
    expect job.send(:checker, part, revision, results).status() == status
  }
}

fn seen_by_outsiders(job: Job) -> List<Text> {
  // A refusal mustn't show which names the designer has used.
  var seen: List<Text> = [job.send(:checker, "pier", 2, "load 600 kN deck.span").body]
  for outsider in [job.checker, job.chief] {
    seen.push(outsider.get("{job.path}/agenda").body)
    for part in ["deck", "pier"] {
      for page in ["", "/comparison", "/sheets/designer", "/certificate"] {
        seen.push(outsider.get("{job.path}/parts/{part}{page}").body)
      }

      for name in ["weight", "span", "load", "height"] {
        seen.push(outsider.get("{job.path}/queries/{part}.{name}").body)
      }
    }
  }

  seen
}

test "a part's values are sealed until both teams have submitted it" {
  with_server(() => {
    job = new_job()
    for part in ["deck", "pier"] { job.define(part) }
    job.submit(:designer, "deck", "span 40 m")
    job.submit(:designer, "deck", "span 41 m")
    job.submit(:checker, "pier", "height 9 m")

    sheet = "{job.path}/parts/deck/sheets/designer"
    expect job.designer.get(sheet).text_at("results.span.value") == "41"
    for outsider in [job.checker, job.chief] {
      for query in ["", "?revision=1"] {
        expect outsider.get(sheet + query).text_at("error") == "sealed"
      }
    }

    job.submit(:checker, "deck", "span 40 m")
    job.submit(:designer, "deck", "span 42 m")
    expect job.checker.get(sheet).text_at("results.span.value") == "42"
    expect job.checker.get(sheet).json_at("is_blind") == "false"
    expect job.chief.get("{sheet}?revision=1").text_at("results.span.value") == "40"
    expect job.chief.get("{sheet}?revision=2").json_at("is_blind") == "true"
    expect job.designer.get("{job.path}/parts/pier/sheets/checker").status() == 403
  })
}

// This tries every route with every word of the scene, so the scene has to be small.
test "no route gives a sealed figure away" {
  set_time_limit(10m)
  is_chief = each(false, true)
  two_worlds.run(
    with_server,
    worlds => {
      job = new_job()
      job.define("deck")
      _ = worlds.secretly_either(
        owner: job.designer,
        outsiders: [if is_chief { job.chief } else { job.checker }],
        () => job.send(:designer, "deck", 1, "deck 1 m"),
        () => job.send(:designer, "deck", 1, "deck 2 m"),
      )
    },
    except: if is_chief { [] } else { [submit_route] },
  )
}

// The pier is open and deadlocked, and rests on the deck, which is sealed. The two worlds' decks
// differ in their values, units, names and inputs, and in which side of the limit they're on.
test "no route gives a sealed figure away through a part that rests on it" {
  set_time_limit(10m)
  is_chief = each(false, true)
  two_worlds.run(
    with_server,
    worlds => {
      job = new_job()
      job.define("deck", limits: `{"load":{"at_most":2,"unit":"m"}}`)
      job.define("pier")
      job.submit(:designer, "deck", "load 1 m")
      job.submit(:designer, "pier", "load 1 m deck.load")
      job.submit(:checker, "pier", "load 2 m")
      _ = worlds.secretly_either(
        owner: job.designer,
        outsiders: [if is_chief { job.chief } else { job.checker }],
        () => job.send(:designer, "deck", 2, "load 1 m"),
        () => job.send(:designer, "deck", 2, "load 1 km span; span 1 m"),
      )
      if not is_chief { probe_with_sheets(job) }
      job.deadlock("pier.load")
    },
    except: if is_chief { [] } else { [submit_route] },
  )
}

test "an open part gives nothing away of a sealed one that it rests on" {
  with_server(() => {
    job = new_job()
    job.define("deck", limits: `{"weight":{"at_most":900,"unit":"kN"}}`)
    job.define("pier")
    job.submit(:designer, "deck", "weight 850 kN")
    job.submit(:designer, "pier", "load 500 kN deck.weight; height 9 m")
    job.submit(:checker, "pier", "load 600 kN; height 9 m")

    before = seen_by_outsiders(job)
    job.submit(:designer, "deck", "span 3 ft; weight 1 MN span pier.height")
    expect seen_by_outsiders(job) == before
  })
}

test "a rejection doesn't pass through a sealed sheet until it opens" {
  with_server(() => {
    job = new_job()
    for part in ["soil", "deck", "pier"] { job.define(part) }
    job.submit(:designer, "soil", "density 18 kN/m3")
    job.submit(:checker, "soil", "density 20 kN/m3")
    _ = job.both_back("soil.density", :checker)
    job.submit(:designer, "deck", "weight 850 kN")
    job.submit(:designer, "pier", "load 500 kN deck.weight")
    job.submit(:checker, "pier", "load 600 kN")

    before = seen_by_outsiders(job)
    job.submit(:designer, "deck", "weight 850 kN soil.density")
    expect seen_by_outsiders(job) == before

    job.submit(:checker, "deck", "weight 850 kN")
    expect job.query("pier.load").json_at("rejected_inputs") == `["soil.density"]`
  })
}

test "a schedule tells a chief engineer nothing of the names on a sealed sheet" {
  with_server(() => {
    job = new_job()
    job.define("deck")
    replies = ["L 40 m; span 40 m", "width 9 m"].map(results => {
      job.submit(:checker, "deck", results)
      job.send_criteria("deck", schedule: `{"span":{"checker":"L"}}`).body
    })

    expect replies[0] == replies[1]
  })
}
