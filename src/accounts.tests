import server/scenarios { Peers, anonymous, as_user }
import ./scenes {
  Counsel, add_record, admin, due, hire, lift_numbers, move_due, post_record, sign, status,
  with_server,
}

with scenarios, Peers = Counsel {}

test "a clerk adds records, an auditor doesn't, and neither adds accounts" {
  with_server(() => {
    (cleo, aud) = (hire("cleo", "clerk"), hire("aud", "auditor"))
    expect post_record(cleo, "A", "2027-02-01").status() == 201
    expect post_record(aud, "B", "2027-02-01").status() == 403

    account = `{"name":"eve","password":"eve password","role":"admin"}`
    for person in [cleo, aud] { expect person.post("/accounts", account).status() == 403 }
    expect admin().get("/accounts").text_at("accounts.1.role") == "clerk"
  })
}

test "a disabled account is shut out, and an admin can't disable their own" {
  with_server(() => {
    (ada, bea) = (admin(), hire("bea", "admin"))
    accounts = ada.get("/accounts")
    expect ada.delete("/accounts/{accounts.text_at("accounts.0.id")}").status() == 409
    expect ada.delete("/accounts/{accounts.text_at("accounts.1.id")}").status() == 204
    expect bea.get("/accounts").status() == 401
    expect anonymous().post("/login", "name=bea&password=bea+password", :form).status() == 403
  })
}

test "a disabled account's change still needs a sign-off" {
  with_server(() => {
    (ada, bob, cleo) = (admin(), hire("bob", "admin"), hire("cleo", "clerk"))
    add_record(cleo, "A", due)
    move_due(bob, "A", "2025-06-30")
    expect ada.delete("/accounts/{ada.get("/accounts").text_at("accounts.1.id")}").status() == 204
    page = ada.get("/accounts")
    expect List.filled_by(page.int_at("accounts.size"), i => {
      (page.text_at("accounts.{i}.name"), page.json_at("accounts.{i}.disabled"))
    }) == [("ada", "false"), ("bob", "true"), ("cleo", "false")]

    expect lift_numbers(ada) == [1] and ada.get("/lifts").text_at("lifts.0.by") == "bob"
    expect sign(ada, [1]).status() == 201 and status(ada, "A") == "cleared"
  })
}

test "a new password replaces the one that the admin chose" {
  with_server(() => {
    cleo = hire("cleo", "clerk")
    expect cleo.post("/password", `{"password":"a guess","new_password":"only mine now"}`).status()
      == 403

    changed = cleo.post("/password", `{"password":"cleo password","new_password":"only mine now"}`)
    expect post_record(as_user("cleo").with_login(changed), "A", "2027-02-01").status() == 201
    expect anonymous().post("/login", "name=cleo&password=cleo+password", :form).status() == 401
  })
}

test "logging out ends the session" {
  with_server(() => {
    ada = admin()
    expect ada.post("/logout", "").status() == 204
    expect ada.get("/accounts").status() == 401
  })
}
