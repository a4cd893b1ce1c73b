import json
import tasks
import server/scenarios { TestClient, anonymous, as_user, count_writes_containing, start }
import /src/roles { Role }
import ./newsroom { add_member, hire, log_in, with_server }
import ./samples/fire_chief

with scenarios

test "only an admin adds members" {
  with_server(() => {
    body = `{"name":"eve","password":"eve password","role":"admin"}`
    expect anonymous().post("/members", body).status() == 401
    expect hire("ann", "reporter").post("/members", body).status() == 403
    expect hire("dee", "desk").post("/members", body).status() == 403

    listed = log_in("chief").get("/members")
    expect listed.int_at("members.size") == 3
    expect listed.text_at("members.2.name") == "dee" and listed.text_at("members.2.role") == "desk"
    expect count_writes_containing("dee password") == 0
  })
}

test "a new role or a removal applies to a member's next request" {
  with_server(() => {
    (ann_id, bo_id) = (add_member("ann", "reporter"), add_member("bo", "desk"))
    (chief, ann, bo) = (log_in("chief"), log_in("ann"), log_in("bo"))
    expect chief.put("/members/{ann_id}/role", `{"role":"admin"}`).status() == 204
    expect ann.delete("/members/{bo_id}").status() == 204
    expect bo.post("/stories", `{"title":"Fire"}`).status() == 401
  })
}

test "an admin who has left is removed, and reads no more stories" {
  with_server(() => {
    id = add_member("lee", "admin")
    (chief, lee) = (log_in("chief"), log_in("lee"))
    expect chief.delete("/members/{id}").status() == 204
    expect lee.get(fire_chief.file(chief)).status() == 401
  })
}

test "whatever role a member has, an admin can give them any other, or remove them" {
  with_server(() => {
    (was, now) = (each(Role.all), each(Role.all))
    id = add_member("lee", was.name)
    (chief, lee) = (log_in("chief"), log_in("lee"))
    story = fire_chief.file(chief)
    expect chief.put("/members/{id}/role", json.object().put("role", now).finish()).status() == 204
    expect lee.get("/members").status() == if now == :admin { 200 } else { 403 }
    expect chief.delete("/members/{id}").status() == 204
    expect lee.get(story).status() == 401
  })
}

test "a new admin who's named at a restart can remove the first one, who doesn't come back" {
  with_server(() => {
    chief = log_in("chief")
    id = chief.get("/members").text_at("members.0.id")
    start(["ADMIN_NAME=heir", "ADMIN_PASSWORD=heir password"])
    expect log_in("heir").delete("/members/{id}").status() == 204

    start(["ADMIN_NAME=chief", "ADMIN_PASSWORD=chief password"])
    expect chief.get("/stories").status() == 401
    expect log_in("heir").get("/members").int_at("members.size") == 1
  })
}

fn oust(admin: TestClient, id: Str, by_removal: Bool) -> Bool {
  if by_removal { return admin.delete("/members/{id}").status() == 204 }
  admin.put("/members/{id}/role", `{"role":"desk"}`).status() == 204
}

test "when two admins remove or demote each other at once, just one is left" {
  with_server(() => {
    admins = [log_in("chief"), hire("lee", "admin")]
    ids = [0, 1].map(i => admins[0].get("/members").text_at("members.{i}.id"))
    by_removal = [each(true, false), each(true, false)]
    won = simulate(
      only: [],
      () => tasks.map_index(2, i => oust(admins[i], ids[1 - i], by_removal[i])),
    )

    expect won[0] != won[1]
    for i, admin in admins { expect (admin.get("/members").status() == 200) == won[i] }
  })
}

test "the newsroom can't lose its admin" {
  with_server(() => {
    chief = log_in("chief")
    id = chief.get("/members").text_at("members.0.id")
    expect chief.put("/members/{id}/role", `{"role":"desk"}`).status() == 403
    expect chief.delete("/members/{id}").status() == 403
  })
}

test "a member replaces the password that the admin chose" {
  with_server(() => {
    change = `{"old_password":"ann password","new_password":"known only to ann"}`
    reply = hire("ann", "reporter").put("/me/password", change)
    expect as_user("ann").with_login(reply).post("/logout", "").status() == 204
    expect anonymous().post("/login", "name=ann&password=ann+password", :form).status() == 401
    expect anonymous().post("/login", "name=ann&password=known+only+to+ann", :form).status() == 200
  })
}
