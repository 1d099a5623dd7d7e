// Members, their roles and their passwords.
import tasks
import server/scenarios { TestClient, anonymous, start }
import ../main { with_server }
import ./steps { add_member, bias_rule, column, hire, log_in, member_path, put_rule }

with scenarios

test "an admin adds and removes staff, and each role does only its own work" {
  with_server(() => {
    (admin, scientist, operator) =
      (log_in("admin"), hire("sara", "scientist"), hire("omar", "operator"))
    expect operator.put("/instruments/FORS2", "").status() == 403
    expect scientist.put("/instruments/FORS2", "").status() == 201
    expect add_member(scientist, "eve", "admin").status() == 403
    expect add_member(admin, "sara", "operator").status() == 409

    listed = admin.get("/members")
    expect listed.text_at("members.1.name") == "sara"
    expect listed.text_at("members.1.role") == "scientist"
    expect admin.delete("/members/{listed.text_at("members.0.id")}").status() == 403
    expect admin.delete("/members/{listed.text_at("members.1.id")}").status() == 204
    expect scientist.put("/instruments/UVES", "").status() == 401
  })
}

test "a member changes the password that the admin gave them" {
  with_server(() => {
    operator = hire("omar", "operator")
    change = `{"password":"omar password","new_password":"only mine now"}`
    expect operator.post("/password", change).status() == 200
    expect anonymous().post("/login", `{"name":"omar","password":"omar password"}`).status() == 401
    expect anonymous().post("/login", `{"name":"omar","password":"only mine now"}`).status() == 200
  })
}

test "logging out ends that login, and no other" {
  with_server(() => {
    (first, second) = (log_in("admin"), log_in("admin"))
    expect first.post("/logout", "").status() == 204
    expect first.get("/work-list").status() == 401 and second.get("/work-list").status() == 200
  })
}

test "an admin removes another admin, whose rules stay, and nobody else can" {
  with_server(() => {
    (ann, bob, cy) = (hire("ann", "admin"), hire("bob", "admin"), hire("cy", "scientist"))
    expect bob.put("/instruments/FORS2", "").status() == 201
    expect put_rule(bob, "bias", bias_rule).status() == 201
    expect cy.delete(member_path(ann, "bob")).status() == 403
    expect ann.delete(member_path(ann, "ann")).status() == 403
    expect ann.delete("/members/unknown").status() == 404
    expect ann.delete(member_path(ann, "bob")).status() == 204

    expect bob.get("/instruments").status() == 401
    expect anonymous().post("/login", `{"name":"bob","password":"bob password"}`).status() == 401
    expect ann.get("/instruments").int_at("instruments.0.rules.bias.count") == 3
  })
}

fn member_names(admin: TestClient) -> List<Text> {
  column(admin.get("/members"), "members", "name")
}

// `simulate` runs this many times, with the server's tasks in different orders.
test "when the only two admins remove each other at once, one is left, whom a new one can remove" {
  with_server(() => {
    (names, admins) = (["admin", "bob"], [log_in("admin"), hire("bob", "admin")])
    paths = names.map(name => member_path(admins[0], name))
    statuses =
      simulate(only: [], () => tasks.map_index(2, i => admins[i].delete(paths[1 - i]).status()))
    expect statuses.sorted() == [204, 401]
    left = if statuses[0] == 204 { 0 } else { 1 }
    expect member_names(admins[left]) == [names[left]]

    start(["ADMIN_NAME=rescuer", "ADMIN_PASSWORD=rescuer password"])
    rescuer = log_in("rescuer")
    expect rescuer.delete(paths[left]).status() == 204
    expect member_names(rescuer) == ["rescuer"]
  })
}

test "the first admin stays removed when the server restarts with their name" {
  with_server(() => {
    bob = hire("bob", "admin")
    expect bob.delete(member_path(bob, "admin")).status() == 204
    start([])
    expect member_names(bob) == ["bob"]
  })
}
