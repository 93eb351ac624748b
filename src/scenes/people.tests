// Accounts, and who is on a bridge.
import json
import server/scenarios { Reply, anonymous, as_user, kill, start, wait }
import ../main { with_server }
import ./steps { log_in, new_job, refusal_of, sign_up }

with scenarios

fn try_to_join(name: Str, is_form: Bool) -> Reply {
  if is_form {
    return anonymous().post("/join", "name={name.percent_encode()}&password=a+long+password", :form)
  }

  anonymous()
    .post("/join", json.object().put("name", name).put("password", "a long password").finish())
}

// These could mean something in an address, a path or a form, or be folded into another character.
const name_pieces = ["", "a", "B.c", "@", "＠", ".", " ", "/", "\\", "%40", "+", "?", "#", "é", "İ"]

test "a name with an @ can't sign up" {
  is_form = each(false, true)
  with_server(() => {
    refusal = try_to_join("a@b.c", is_form)
    expect refusal.status() == 400 and refusal.text_at("message").contains("@")
    expect anonymous().post("/login", "name=a@b.c&password=a+long+password", :form).status() == 401

    joined = try_to_join("abc", is_form)
    expect joined.status() == 200 and joined.text_at("name") == "abc"
    expect as_user("abc").with_login(joined).get("/bridges").status() == 200
  })
}

test "whoever can sign up can be appointed and removed by that name" {
  first = each(name_pieces)
  names = Set.of(name_pieces.flat_map(second => name_pieces.map(third => "{first}{second}{third}")))
  with_server(() => {
    job = new_job()
    for name in names {
      joined = try_to_join(name, is_form: false)
      if joined.status() == 400 { continue }
      expect job.appoint(name.percent_encode(), "checker") == 200
      expect as_user("new").with_login(joined).get(job.path).status() == 200
      expect job.chief.delete("{job.path}/people/{name.percent_encode()}").status() == 204
    }
  })
}

test "logging out ends only that token, and a restart keeps it so" {
  with_server(() => {
    job = new_job()
    second = log_in("acme-designer")
    expect second.post("/logout", "").status() == 204
    for _ in 0..2 {
      expect second.get(job.path).status() == 401
      expect job.designer.get(job.path).status() == 200
      kill()
      start([])
    }
  })
}

test "a member can create a bridge, and a guest can't" {
  with_server(() => {
    ann = sign_up("ann")
    expect ann.post("/bridges", `{"name":"Sound Crossing"}`).text_at("name") == "Sound Crossing"
    expect ann.post("/bridges", `{"name":" "}`).status() == 400
    expect anonymous().post("/bridges", `{"name":"Sound Crossing"}`).status() == 401
    expect ann.get("/bridges").text_at("bridges.0.your_role") == "chief"
    expect sign_up("bo").get("/bridges").int_at("bridges.size") == 0
  })
}

test "only a chief engineer appoints and removes people, and one always remains" {
  with_server(() => {
    job = new_job()
    _ = sign_up("bo")
    expect job.designer.put("{job.path}/people/bo", `{"role":"checker"}`).status() == 403
    expect job.designer.delete("{job.path}/people/acme-checker").status() == 403
    expect job.chief.delete("{job.path}/people/acme-chief").status() == 409
    expect job.appoint("nobody", "checker") == 404
  })
}

test "nobody changes sides, even after they've been removed" {
  with_server(() => {
    job = new_job()
    expect job.appoint("acme-designer", "checker") == 409
    expect job.appoint("acme-chief", "designer") == 409

    expect job.chief.delete("{job.path}/people/acme-designer").status() == 204
    expect job.designer.get("{job.path}/people").status() == 404
    expect job.designer.get("/bridges").int_at("bridges.size") == 0
    expect job.checker.get("{job.path}/people").int_at("people.size") == 2

    expect job.appoint("acme-designer", "checker") == 409
    expect job.appoint("acme-designer", "designer") == 200
    expect job.designer.get("{job.path}/people").int_at("people.size") == 3
  })
}

test "a repeat gets the first reply until its sender is removed, and their sheet still counts" {
  with_server(() => {
    job = new_job()
    job.define("deck")
    keyed = job.acting_as(job.designer.with_header("Idempotency-Key", "first-sheet"))
    first = keyed.send(:designer, "deck", 1, "a 1 m")
    repeat = keyed.send(:designer, "deck", 1, "a 1 m")
    expect first.status() == 201 and repeat.status() == 201 and repeat.body == first.body
    expect refusal_of(job.send(:designer, "deck", 1, "a 1 m")) == "409 wrong_revision"

    expect job.chief.delete("{job.path}/people/acme-designer").status() == 204
    expect keyed.send(:designer, "deck", 1, "a 1 m").status() == 409

    job.submit(:checker, "deck", "a 1 m")
    expect job.certificate("deck").text_at("status") == "certified"
    expect job.chief.get("{job.path}/parts/deck/sheets/designer").text_at("signed.name")
      == "acme-designer"
  })
}

test "a bridge may have 1,000 people, counting those who were removed, and no more" {
  set_time_limit(2m)
  with_server(() => {
    job = new_job()
    for count in 4..=1_001 {
      if count % 500 == 0 { wait(1h) }  // One address may only sign up 600 an hour.
      _ = sign_up("person{count}")
    }

    for count in 4..=999 { expect job.appoint("person{count}", "checker") == 200 }
    expect job.chief.delete("{job.path}/people/person4").status() == 204
    expect job.appoint("person1000", "checker") == 200
    refusal = job.chief.put("{job.path}/people/person1001", `{"role":"checker"}`)
    expect refusal.status() == 409 and refusal.text_at("error") == "too_many"
    expect job.appoint("person4", "checker") == 200
  })
}
