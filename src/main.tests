// These tests run the real server on a simulated network, disk and clock.
import server/scenarios { TestClient, anonymous, as_user, kill, start }

with scenarios

fn with_server(scene: fn()) {
  scenarios.run(main, settings: ["ADMIN_NAME=admin", "ADMIN_PASSWORD=admin password"], scene)
}

fn log_in(name: Str) -> TestClient {
  as_user(name)
    .with_login(anonymous().post("/login", "name={name}&password={name}+password", :form))
}

test "an instrument is added once, and survives a crash" {
  with_server(() => {
    admin = log_in("admin")
    expect anonymous().put("/instruments/FORS2", "").status() == 401
    expect admin.put("/instruments/a%20b", "").status() == 404
    expect admin.put("/instruments/FORS2", "").status() == 201

    kill()
    start([])
    expect admin.put("/instruments/FORS2", "").status() == 200
  })
}
