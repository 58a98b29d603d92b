import keys
import server/scenarios { anonymous }
import ./scene { add_person, admin, with_server }

with scenarios
with Keys, keys.KeyChecks = scene.test_keys()

test "the admin adds accounts, but not another admin" {
  with_server(() => {
    expect scene.add_account(admin(), "yara", "young_person").status() == 201
    expect scene.add_account(admin(), "root", "admin").status() == 400
    expect scene.add_account(admin(), "", "mentor").status() == 400
    expect scene.add_account(anonymous(), "mo", "mentor").status() == 401
    expect scene.add_account(add_person("cleo", "coordinator").client, "mo", "mentor").status()
      == 403
  })
}

test "only the admin hands out tokens, and a new token ends the last one" {
  with_server(() => {
    (mo, cleo) = (add_person("mo", "mentor"), add_person("cleo", "coordinator"))
    expect mo.client.get("/me").text_at("role") == "mentor"
    expect cleo.client.post("/accounts/{mo.id}/token", "").status() == 403
    expect admin().post("/accounts/{mo.id}/token", "").status() == 201
    expect mo.client.get("/me").status() == 401
    expect admin().post("/accounts/{admin().get("/me").int_at("id")}/token", "").status() == 404
  })
}

test "only coordinators and the admin can list people" {
  with_server(() => {
    expect add_person("yara", "young_person").client.get("/accounts").status() == 403
    expect add_person("mo", "mentor").client.get("/accounts").status() == 403
    expect add_person("cleo", "coordinator").client.get("/accounts").int_at("items.size") == 4
    expect admin().get("/accounts").text_at("items.1.name") == "yara"
  })
}
