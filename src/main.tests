// Tests of the whole server, which find each route by themselves.
import server/access_test { Customer }
import server/request_search
import server/scenarios
import ./helpers { digest, draft, log_in, sign_up, upload, with_server }

with scenarios

fn set_up_customer(name: Str) -> Customer {
  (owner, spare) = (sign_up(name), log_in(name))
  id = draft(owner, "{name}-signer", title: "{name}'s lease").text_at("id")
  _ = upload(owner, id, "{name}'s terms")
  _ = owner.get("/packets/{id}/files/{digest("{name}'s terms")}")
  Customer { people: [owner], leavers: [(spare, spare.new_request("POST", "/logout", ""))] }
}

test "each route keeps senders apart" {
  set_time_limit(5m)
  access_test.run(with_server, set_up_customer)
}

test "no sequence of requests breaks a rule" (seed: request_search.Seed) {
  request_search.run(with_server, seed, set_up_customer)
}
