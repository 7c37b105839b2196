// Steps that the scenes share. A scene runs the real server on a simulated network, disk and clock.
import json
import server/scenarios { Reply, TestClient, anonymous, as_user }
import ./main

pub fn with_server(scene: fn()) { scenarios.run(main.main, scene) }

pub fn sign_up(name: Str) -> TestClient {
  as_user(name).with_login(anonymous().post("/join", "name={name}&password={name}+password", :form))
}

pub fn log_in(name: Str) -> TestClient {
  as_user(name)
    .with_login(anonymous().post("/login", "name={name}&password={name}+password", :form))
}

// `groups` is like "bo cy, di", in which Bo and Cy sign in either order, and then Di.
pub fn draft(sender: TestClient, groups: Str, title: Str = "Lease") -> Reply {
  lists = groups.split(',').map(group => {
    people = group.words().map(name => {
      json.object().put("name", name).put("email", "{name}@example.com").finish()
    })

    "[{people.join(",")}]"
  })

  sender.post("/packets", "\{\"title\":{json.quote(title)},\"groups\":[{lists.join(",")}]}")
}
