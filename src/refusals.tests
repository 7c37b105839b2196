// What a signer is shown when a request is refused, or fails.
import server/scenarios { Reply, anonymous, checkpoint, wait }
import ./helpers {
  change_signer, decline, digest, link, send_packet, sign, sign_up, status, story, with_server,
  withdraw,
}

with scenarios

fn is_private_page(reply: Reply) -> Bool {
  reply.header("content-type").starts_with("text/html")
    and reply.header("cache-control").contains("no-store")
}

test "however a request to any of a signer's routes is refused, the reply is a page" {
  with_server(() => {
    ann = sign_up("ann")
    since = checkpoint()
    _ = send_packet(ann, "bo")
    token = link(since, "bo").trim_prefix("/sign/")
    form = "digests={digest("v1")}"
    routes = scenarios.served_routes().filter(((_, pattern)) => pattern.contains(":token"))
    expect routes.size >= 5

    scenarios.set_disk_fault(each(:full, :error))
    for (method, pattern) in routes {
      for path in scenarios.fill_in_path(pattern, [token, "guess"]) {
        from_elsewhere = anonymous().with_header("origin", "https://elsewhere.example")
        for reply in [
          anonymous().call(method, path, form, :form),
          anonymous().call(method, path, "", :form),
          anonymous().call(method, path, "a".repeat(300_000), :form),
          anonymous().call(method, "{path}/", form, :form),
          anonymous().call(if method == "GET" { "POST" } else { "GET" }, path, "", :form),
          from_elsewhere.call(method, path, form, :form),
        ] {
          expect reply.status() < 400 or is_private_page(reply)
        }
      }
    }
  })
}

test "whatever is asked through a former signer's link gets 410, and the same page" {
  with_server(() => {
    ann = sign_up("ann")
    since = checkpoint()
    id = send_packet(ann, "al bo")
    al = link(since, "al")
    form = "digests={digest("v1")}"
    keyed = anonymous().with_header("idempotency-key", "0123456789abcdef0123456789abcdef")
    expect keyed.post("{al}/sign", form, :form).status() == 303
    expect change_signer(ann, id, 1, "di").status() == 200
    if each(false, true) { expect withdraw(ann, id, "Wrong rent").status() == 200 }

    wait(2s)

    page = anonymous().get(al).body
    for secret in ["Lease", "lease.txt", "example.com", "Wrong rent", id, digest("v1")] {
      expect not page.contains(secret)
    }

    scenarios.set_disk_fault(each(:ok, :full), optional: true)
    for (method, pattern) in scenarios.served_routes() {
      if not pattern.contains(":token") { continue }
      path = pattern.replace("/sign/:token", al).replace(":digest", digest("v1"))
      from_elsewhere = anonymous().with_header("origin", "https://elsewhere.example")
      for reply in [
        keyed.call(method, path, form, :form),
        anonymous().call(method, path, form, :form),
        anonymous().call(method, path, "", :form),
        anonymous().call(method, path, "a".repeat(300_000), :form),
        anonymous().call(method, "{path}/", form, :form),
        anonymous().call(if method == "GET" { "POST" } else { "GET" }, path, "", :form),
        from_elsewhere.call(method, path, form, :form),
      ] {
        expect reply.status() == 410 and is_private_page(reply) and reply.body == page
      }
    }
  })
}

test "whatever fails, a page says that an answer wasn't recorded only if it wasn't" {
  set_time_limit(5m)
  with_server(() => {
    ann = sign_up("ann")
    since = checkpoint()
    id = send_packet(ann, "bo")
    bo = link(since, "bo")
    reply = simulate(() => sign(bo))

    scenarios.kill()
    scenarios.start([])
    if reply.end is :status(code) and code >= 400 {
      expect is_private_page(reply)
      if reply.body.contains("wasn't recorded") {
        expect status(ann, id) == "open"
      } else {
        expect reply.body.contains("may or may not have been recorded")
      }
    }
  })
}

fn says_to_try_later(reply: Reply) -> Bool {
  is_private_page(reply)
    and reply.body.contains("Your answer wasn't recorded")
    and reply.body.contains("try again later")
}

test "when the store is full, a signer is told that their answer wasn't recorded" {
  with_server(() => {
    ann = sign_up("ann")
    since = checkpoint()
    id = send_packet(ann, "bo")
    bo = link(since, "bo")
    scenarios.set_disk_fault(:full)
    for refused in [sign(bo), decline(bo)] {
      expect refused.status() == 507 and says_to_try_later(refused)
    }

    scenarios.set_disk_fault(:ok)
    wait(1m)
    expect story(ann, id).ends_with("asked bo") and sign(bo).status() == 303
  })
}

test "one network address can answer 2,000 times in an hour" {
  set_time_limit(120s)
  with_server(() => {
    ann = sign_up("ann")
    since = checkpoint()
    id = send_packet(ann, "bo cy")
    (bo, cy) = (link(since, "bo"), link(since, "cy"))

    // Signing and declining share the limit, and a refused answer counts.
    for _ in 0..1_000 { expect decline("/sign/guess").status() == 404 }
    for _ in 0..999 { expect sign("/sign/guess").status() == 404 }
    expect sign(bo).status() == 303
    trail = story(ann, id)
    for refused in [sign(cy), decline(cy)] {
      expect refused.status() == 429 and says_to_try_later(refused)
      expect refused.header("retry-after").to_int() is some(seconds) and seconds > 0
    }

    expect story(ann, id) == trail
    expect anonymous().get(cy).status() == 200 and status(ann, id) == "open"

    wait(55m, jumps: 10)
    expect sign(cy).status() == 429
    wait(10m, jumps: 10)
    expect sign(cy).status() == 303 and status(ann, id) == "complete"
  })
}
