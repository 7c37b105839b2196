# Signing packets

This is an HTTP service for an office that needs several people to sign the same documents in a set order, such as a lease or onboarding papers.

A sender uploads the documents through a JSON API, and arranges the signers in groups. Together those make a packet. Each group waits for the ones before it, and the people in a group sign in any order. When a signer's turn comes, they're emailed a link to a page where they read the documents, and then sign or decline. Once everyone has signed, the packet has a certificate with the documents' digests, the signatures and an audit trail of who did what and when.

One decline voids the packet. Replacing a document starts the signing again, and whoever is asked again is told why. A sender can also take a document out, change a signer, or withdraw the packet.

## Trying it
Run `stet build`, and then paste this into bash in the same folder. It needs curl 7.82 or later, and jq. Ann sends a lease to Bo and Cy, who sign in either order, and then to Di. With `SMTP=log`, mail is printed in the server's log, so the example reads the sign-up code and the links from there.

```sh
# Start the server in an empty folder, and wait until it answers.
program=$PWD/tmp/main site=http://127.0.0.1:8080
cd "$(mktemp -d)"
SMTP=log MAIL_FROM=sign@example.com SENDERS=@example.com PUBLIC_URL=$site "$program" >server.log 2>&1 &
server=$!
curl -fs --retry 5 --retry-connrefused $site/healthz -o /dev/null

# This waits for a mail to an address, and prints what a pattern finds in it.
mailed() {
  for try in $(seq 30); do
    sed -n "/to \"$1\"/,\$p" server.log | grep -Eo -m1 "$2" && return
    sleep 1
  done
  return 1
}

# Ann makes an account, with the code that she's mailed.
curl -fsS $site/codes --json '{"email": "ann@example.com"}'
code=$(mailed ann@example.com '[a-z0-9]{4}-[a-z0-9]{4}-[a-z0-9]{4}')
token=$(curl -fsS $site/join --json '{"email": "ann@example.com", "password": "a long password",
  "code": "'$code'"}' | jq -r .token)
ann="Authorization: Bearer $token"

# She drafts the packet, uploads its document, and sends it.
id=$(curl -fsS $site/packets -H "$ann" --json '{"title": "Lease", "groups": [
  [{"name": "Bo", "email": "bo@example.com"}, {"name": "Cy", "email": "cy@example.com"}],
  [{"name": "Di", "email": "di@example.com"}]]}' | jq -r .id)
echo "The rent is 900 a month." >lease.txt
curl -fsS $site/packets/$id/documents/lease.txt -H "$ann" -T lease.txt | jq .documents
curl -fsS $site/packets/$id/send -H "$ann" -X POST | jq .signers

# Each signer would open their link in a browser. This sends the page's form for them.
for name in bo cy di; do
  link=$(mailed $name@example.com "$site/sign/[0-9a-f]{64}")
  digests=$(curl -fsS $link | sed -n 's/.*name="digests" value="\([^"]*\)".*/\1/p' | sed -n 1p)
  curl -fsS $link/sign -d digests=$digests -o /dev/null
done

# Ann downloads the document and the certificate. Signers can get the same files from their page.
curl -fsS $site/packets/$id/documents/lease.txt -H "$ann" -o signed-lease.txt
curl -fsS $site/packets/$id/certificate -H "$ann" -o certificate.txt
cat certificate.txt
kill $server
```

## Running it for real
Run `tmp/main` with these settings in its environment. It needs `SMTP`, `MAIL_FROM` and `PUBLIC_URL`.

**Set `SENDERS` too.** Signers have to reach the server from outside, so strangers can as well. Without it, anyone can join, mail people from your address, and fill the memory or the disk.

| Setting | Meaning |
|-|-|
| `SMTP` | This is the mail relay's HOST:PORT, and the relay has to offer TLS. The value `log` prints mail instead. |
| `SMTP_LOGIN` | Set this to user:password@HOST if the relay needs a login. |
| `MAIL_FROM` | Mail comes from this address. |
| `PUBLIC_URL` | Signers reach the server at this URL, which has no path. Behind an https proxy, also set `STET_BEHIND_PROXY=https`. |
| `SENDERS` | Only these addresses and domains may join and send. Put commas between them, as in `ann@example.com, @office.example`. Letter case doesn't matter, and a domain doesn't cover its subdomains. An empty or malformed item stops the server from starting. |
| `HOST`, `PORT`, `DATA` | These say where it listens and keeps its data. The defaults are 127.0.0.1, 8080 and data/. |
| `STET_MEMORY` | This limits its memory, and the default is all that the machine has. Everything but the files is kept in memory, up to about 300 MB for each sender, or twice that for a day if they send idempotency keys. Once three quarters is used, nobody can send, sign or withdraw until it's raised. |

A new release may upgrade the data when it starts, and an older one then can't open it, so take a backup first.

## The other routes
All but `/healthz` and `/login` need a sender's token.

| Route | What it does |
|-|-|
| `GET /healthz` | It answers 200 while the server is running. |
| `POST /login`, `POST /logout` | Logging in takes `email` and `password`, and returns a new `token`. Logging out ends that token. |
| `GET /packets` | It lists your packets, newest first. A page has up to 50, or up to `?limit=`, which can be from 1 to 200. Pass a reply's `next` as `?from=` to get the following page, until `next` is null. |
| `GET /packets/ID` | It gives the packet's documents, its signers and its status, which is `draft`, `open`, `complete`, `voided` or `withdrawn`. A signer is `waiting`, `asked`, `signed` or `declined`, or `undelivered` if their request was given up on. |
| `PUT /packets/ID/documents/NAME` | It replaces the document of that name, or adds one to a draft. |
| `DELETE /packets/ID/documents/NAME` | It takes that document out of a draft, or out of an open packet that has another. If nobody has signed, nobody is mailed. Otherwise every signature ends, since each covered that document, and those signers are asked again. The trail and the certificate still give its name and digest. |
| `POST /packets/ID/signers/N/resend` | It mails a new link to a signer whose turn it is. N counts from 1 down the packet's `signers`. |
| `PUT /packets/ID/signers/N` | It takes a `name` and an `email`, and puts them in that signer's place. The former signer's links stop working. If they had signed, that signature ends, and so do those of later groups. |
| `POST /packets/ID/withdraw` | It ends an open packet for good, with a `reason` if you give one. Signers can then download only files that they signed, as after a decline. |
| `GET /packets/ID/trail` | It gives the audit trail so far, as JSON. |
| `GET /packets/ID/files/DIGEST` | It downloads any file that the trail cites, by its SHA-256, even one that was replaced or taken out. |

A route's refusal is JSON with an `error` code and a `message`, but a signer gets a page. NOTES.md has the limits and the smaller rules.

## When mail fails
If the relay refuses a request to sign, by answering its recipient or the mail itself with any code from 500 to 599 but 530, the request is given up on at once. The signer shows as `undelivered`, you get "Couldn't deliver", and you can resend it. A 530, a wrong login, a deferral and an outage are retried for 30 days. Other mail can't be resent, so it's given up on sooner only if the relay's codes say that the address or the message is bad, as for "no such user".

## What's proved
`stet prove` shows that each of these always holds.

**Signing**
- A new packet has just the signers who were listed, each in their group. Its title and its groups' sizes and order never change.
- Nobody can sign, decline or be given a link until everyone in the earlier groups has signed the current files.
- A packet takes a signature or a decline exactly when it's that signer's turn and their form has the current digests.
- A new digest for any document ends every signature, and an ended signature never comes back.
- A packet is complete exactly when every signer has signed the current files. A decline voids it.
- A packet that's complete, void or withdrawn never changes.

**A sender's changes**
- A document can be taken out exactly when the packet is a draft, or is open and has another, so a sent packet always has one. The rest keep their names, digests and order, and every signature ends.
- If nobody had signed, taking a document out leaves the signers as they were, and mails nobody.
- Changing a signer who has signed ends that signature and those of later groups. A change ends no others, and the new signer starts with none.
- A link can be resent only in its signer's turn, and that changes nothing in the packet.
- A packet can be withdrawn exactly when it's open.

**Who may do what**
- Only its sender can make a packet, change its documents or signers, send it, resend a link or withdraw it. Someone who fails the `SENDERS` check can do none of that, and can't join.
- A sender's list has only their own packets. Asking for someone else's packet, trail, certificate or file gets the same refusal as if it didn't exist.
- Signing or declining for someone takes a link of theirs. A link is made only for a letter that's addressed to its signer, and a letter to the sender has none.
- A link opens just its own packet. Once its signer is changed it never does again, even if they're put back.
- A signer is allowed the current files and those that they signed, and no others. Once the packet is void or withdrawn, they're allowed just those that they signed.

**The audit trail**
- Every change to a packet has an entry that says just what changed, such as who signed which digests and when. Each request to sign, resend and completion has one too.
- The trail can't record a change that didn't happen, a request out of turn or an early completion. An entry always stays with the person whom it was about.
- No packet is ever removed, and no entry or stored file is changed or removed. Every document has a stored file with its digest.
- Going by the trail, a signer has missed a replacement or a removal exactly when there's been one since they last signed, or if they never have, since they were first asked.

**The mail that's queued**
- A request to sign is queued when someone's turn comes, and one reminder is queued for a resend.
- A decline queues one mail for the sender, and one for each current signer who has been asked, or whose place was asked at their address and has had no other since. A withdrawal queues one for each of those signers.
- Completion queues one mail for the sender, and one for every signer.
- Once a signer is changed, the only mail that's queued for them is about the change, and only if the new address differs.
- A mail that the relay hasn't taken at its last try is given up on. That queues one mail to the sender if it was a request to sign, and none otherwise.

These proofs are about what the server's routes and its mail worker can do. They take the server library's word for what it saves and queues, and they say nothing of timing or panics. Those about mail, and about the entries for requests and completions, cover `State.save`, `State.resend` and the mail worker, so new code in src/state.stet could go around them. The one about someone else's packet covers the routes that src/privacy.stet lists.

## What's only tested
`stet test --scripts` runs the tests, which include the example above.

- **Requests.** Reading a request, the limits on its text, and signing in are only tested. So is whether a route accepts every step that the rules allow, and which refusal it gives otherwise.
- **Who is calling.** Tests check that each route goes by the real caller, and that a packet has the address of its sender's account. They also check how `SENDERS` is read and matched, and that an address that fails it is mailed no code.
- **What people read.** Everything that the pages, the JSON, the mail, the log and the certificate say is only tested. That includes whose turn it is, whom an entry names, why someone is asked again, the order of the trail, the digests on a page and in its form, and whether a failed answer was recorded.
- **Privacy.** Tests check that a list leaves no packet out, and that its order, its cursor, a refused write and a signer's page give nothing away. They check that links differ and aren't saved or logged, and that a former signer's link always gets the 410 page.
- **Files.** Tests check that a digest is its file's SHA-256, that downloads and a page's links follow what a signer is allowed, that a download has the right bytes and name, and that files survive a power loss.
- **Sending mail.** Tests check that queued mail is sent through crashes, outages and a slow relay, to the right address, with the right link, and to nobody else. They check that a request is dropped once its turn has ended or its signer is changed, and that a former signer who was asked is told.
- **Failed mail.** Which of the relay's replies end the tries at once is only tested, and so is the truth of an `undelivered` entry.
- **Addresses.** Whether two addresses are the same but for letter case is only tested.
- **Limits.** The limits on a sender's packets, room and files, on a file's size, on the trail's length and on answers in an hour are checked at run time, and tested. A full room or trail can stop a sender's step that the rules above allow, but not a withdrawal.

The two scripts in slow/ are run by hand. `slow/quota.py tmp/main` reaches the real 10 GiB and 100,000 files, and `slow/changes.py tmp/main` fills the largest packet's trail with changes of signer.

## Reading the code
Start at src/packet.stet, which has the rules of signing. Then read src/state.stet, which saves each step with its audit entries and its mail, and src/state_rules.stet, whose rules are both proved and checked on every change.
