import server/scenarios
import ./helpers { draft, mailed_code, with_server }

with scenarios

test "only an address's owner can send as that address" {
  with_server(() => {
    (anns_code, eves_code) = (mailed_code("ann"), mailed_code("eve"))
    expect helpers.join("ann", eves_code).status() == 403
    expect helpers.join("ann", anns_code).status() == 201

    // Nor can Eve tell that Ann has joined.
    expect helpers.join("ann", eves_code).status() == 403

    ann = helpers.log_in("ann")
    expect draft(ann, "bo").status() == 201
    expect ann.post("/logout", "").status() == 204
    expect draft(ann, "bo").status() == 401
  })
}
