# Signing packets

An HTTP service that routes documents through ordered groups of signers. A sender uses a JSON API. Each signer is emailed a link to a page where they read the documents, and sign or decline. One decline voids the packet, and replacing a document starts the signing again. Whoever is asked again is told if a document was replaced or taken out since they last signed. A sender can also take a document out, change a signer, or withdraw the packet.

## Running it

    stet build
    SMTP=log MAIL_FROM=sign@example.com SENDERS=@example.com PUBLIC_URL=http://127.0.0.1:8080 tmp/main

**Set `SENDERS`.** Signers have to reach the server from outside, so strangers can too. Without it, anyone can join, mail people from your address, and fill the memory or the disk.

| Setting | Meaning |
|-|-|
| `SMTP` | The mail relay's HOST:PORT, which has to offer TLS. `log` prints mail instead, for trying it out |
| `SMTP_LOGIN` | user:password@HOST, if the relay needs a login |
| `MAIL_FROM` | The address that mail comes from |
| `PUBLIC_URL` | Where signers reach the server, with no path. Behind an https proxy, also set `STET_BEHIND_PROXY=https` |
| `SENDERS` | Who may join and send: addresses and domains with commas between them, such as `ann@example.com, @office.example`. Letter case doesn't matter, and a domain doesn't cover its subdomains. An empty or malformed item stops the server from starting |
| `HOST`, `PORT`, `DATA` | Where it listens and keeps its data: 127.0.0.1, 8080 and data/ by default |
| `STET_MEMORY` | Its memory limit, which is the machine's by default. Everything but the files is kept in memory, up to about 300 MB for each sender, or twice that for a day if they send idempotency keys. Once three quarters is used, nobody can send, sign or withdraw until it's raised |

## Sending a packet

Make an account. CODE comes by mail, which here is the server's log.

    curl 127.0.0.1:8080/codes --json '{"email": "ann@example.com"}'
    curl 127.0.0.1:8080/join --json '{"email": "ann@example.com", "code": "CODE", "password": "a long password"}'

With the TOKEN that comes back, draft a packet in which Bo and Cy sign in either order, and then Di. Upload a document under its ID, and send it.

    curl 127.0.0.1:8080/packets -H 'Authorization: Bearer TOKEN' --json '{"title": "Lease", "groups": [
      [{"name": "Bo", "email": "bo@example.com"}, {"name": "Cy", "email": "cy@example.com"}],
      [{"name": "Di", "email": "di@example.com"}]]}'
    curl 127.0.0.1:8080/packets/ID/documents/lease.pdf -H 'Authorization: Bearer TOKEN' -T lease.pdf
    curl 127.0.0.1:8080/packets/ID/send -H 'Authorization: Bearer TOKEN' -X POST

Open each signer's link in a browser. Once all have signed, download the documents and the certificate, which has their digests, the signatures and the audit trail. Signers get the same files from their page.

    curl 127.0.0.1:8080/packets/ID/documents/lease.pdf -H 'Authorization: Bearer TOKEN' -o signed-lease.pdf
    curl 127.0.0.1:8080/packets/ID/certificate -H 'Authorization: Bearer TOKEN' -o certificate.txt

| Other routes | |
|-|-|
| `POST /login`, `POST /logout` | Logging in takes `email` and `password`, and returns a new `token` |
| `GET /packets` | Your packets, newest first. For more, pass a reply's `next` as `?from=` |
| `GET /packets/ID` | Its status (`draft`, `open`, `complete`, `voided` or `withdrawn`), documents and signers. A signer is `waiting`, `asked`, `signed` or `declined`, or `undelivered` if their request was given up on, which you're also mailed about |
| `PUT /packets/ID/documents/NAME` | Replaces the document of that name, or adds one to a draft |
| `DELETE /packets/ID/documents/NAME` | Takes that document out of a draft, or out of an open packet that has another. If nobody has signed, nobody is mailed. Otherwise every signature ends, since each covered that document, and those signers are asked again. The trail and the certificate still give its name and digest |
| `POST /packets/ID/signers/N/resend` | Mails a new link to a signer whose turn it is. N counts from 1 down the packet's `signers` |
| `PUT /packets/ID/signers/N` | Takes `name` and `email`, and puts them in that signer's place. The former signer's links stop. If they had signed, that signature ends, and so do those of later groups |
| `POST /packets/ID/withdraw` | Ends an open packet for good, with a `reason` if you give one. Signers can then download only files that they signed, as after a decline |
| `GET /packets/ID/trail` | The audit trail so far, as JSON |
| `GET /packets/ID/files/DIGEST` | Any version that the trail cites, even of a document that was taken out, by its SHA-256 |

**If the relay refuses a request to sign,** by answering its recipient or the mail itself with any code from 500 to 599 but 530, it's given up on at once. The signer shows as `undelivered`, you get "Couldn't deliver", and you can resend it. A 530, a wrong login, a deferral and an outage are retried for 30 days. Other mail can't be resent, so it's given up on sooner only if the relay's codes say that the address or the message is bad, as for "no such user".

A route's refusal is JSON with an `error` code and a `message`, but a signer gets a page. NOTES.md has the limits and the smaller rules.

## What's proved, and what's only tested

| Proved | Only tested |
|-|-|
| A new packet has every signer who was listed, in their group, and no more. Its title, and the size and order of its groups, never change. | Reading those from the request, and the limits on text |
| Nobody can sign, decline or be given a link until everyone in the earlier groups has signed the current files. When someone's turn comes, a request to sign is queued for them. | |
| A packet takes a signature or a decline exactly when it's that signer's turn and their form has the current digests. Replacing a file with different bytes ends every signature, and an ended signature never comes back. | That the page and its form have those documents' digests, and that a digest is its file's SHA-256 |
| Signing or declining for someone takes a link of theirs. A link is made only for a letter that's addressed to its signer, and a letter to the sender has none. | That the letter has that link, that the relay is given that address, and that links differ and aren't saved or logged |
| A packet is complete exactly when every signer has signed the current files. A decline voids it. A packet that's void, complete or withdrawn never changes. | That a signer whose answer fails is told truly whether it was recorded |
| A decline queues one mail each for the sender and every current signer who has been asked, or whose place was asked at their address and has had no other since. A withdrawal queues one for each of those signers, and completion for the sender and every signer. A former signer can be mailed only about the change, and only if the new address differs. | That none of this goes to anyone else, that a former signer who was asked does get their mail, and which addresses are the same but for letter case |
| Going by the audit trail, a signer counts as having missed a replacement exactly when there's been one since they last signed, or if they never have, since they were first asked. The same goes for a removal. | That their mail and their page tell them of it, and that the trail is read in order |
| A mail that the relay still hasn't taken at its last try is given up on. Giving up on a request to sign queues one mail to its sender, and giving up on any other mail queues none. | Which of the relay's replies end the tries at once |
| Only its sender can resend a packet's link, and only in that signer's turn. A resend queues one reminder to that signer, has its audit entry, and changes nothing in the packet. | |
| Only its sender can change a packet's signer or withdraw it. A packet can be withdrawn exactly when it's open. A change ends the former signer's signature and those of later groups, and no others. The new signer starts with none, and a request is queued for them if it's their turn. | That a full room or trail stops a change but not a withdrawal |
| A document can be taken out exactly when the packet is a draft, or is open and has another. The rest keep their names, digests and order, and every signature ends. If nobody had signed, every signer stays as they were, and nobody is mailed. A sent packet always has a document. | That a full room or trail stops it |
| Once a signer is changed, no link that was made for them opens the packet, signs or declines again, even if they're put back. An audit entry always stays with the person whom it was about. | That every reply through such a link is the 410 page |
| Every change to a packet has an audit entry that says just what changed, such as who signed which digests and when. Each request to sign and each completion has one too. The trail can't record a change that didn't happen, a request out of turn or an early completion. | That an `undelivered` entry is true, and the order in which the trail is shown |
| No packet is ever removed, and no audit entry or stored version of a file is changed or removed. Every document has a stored file with its digest. | That a download sends that file's bytes, and that files survive a power loss |
| Only its sender can make a packet, change its documents or send it. | Signing in, and that the sender's address on a packet is that of their account |
| A sender whose address fails the `SENDERS` check can't join, draft, upload, take a document out, send, resend, change a signer or withdraw. | The check itself, which reads the setting and matches addresses, and that an address that fails it is mailed no code |
| A sender's list has only their own packets. Asking for someone else's packet, trail, certificate or file gets the same refusal as if it didn't exist. | That the list leaves none out, that its order and cursor give nothing away, that a refused write gives nothing away, and that each route checks against the real caller |
| A link opens just its own packet. Its signer is allowed exactly the current files and older ones that they themselves signed, or once it's void or withdrawn, just files that they signed. | That downloads and the page's links apply that, that an old file is sent under a name that it had, and that their page and their refusals give away nothing else |

For all of these rules, three more things are only tested:
- That a route accepts every step that the rule allows, and which refusal it gives otherwise.
- What the pages, the JSON, the mail, the log and the certificate say, such as whose turn it is, whom an entry names and why someone is asked again.
- That queued mail is sent, through crashes, outages and a slow relay, and that a request is dropped once its turn has ended or its signer is changed.

Where the proofs stop:
- They're about what the server's routes and its mail worker can do. They take the server library's word for what it saves and queues, and say nothing of timing or panics.
- Those about mail, and about the entries for requests and completions, cover `State.save`, `State.resend` and the mail worker. New code in src/state.stet could change a packet or queue mail without them, though no other file can edit the tables. No route can cancel queued mail.
- The one about asking for someone else's packet covers the routes that are listed in src/privacy.stet.

The rules in `State.rules` are also checked on every change. The limits on a sender's packets, room and files, on a file's size, on the trail's length and on answers in an hour are only checked at run time, and tested. The tests use a small quota of files, and `slow/quota.py tmp/main` reaches the real 10 GiB and 100,000 files. `slow/changes.py tmp/main` fills the largest packet's trail with changes of signer.

Start reading at src/packet.stet, which has the rules of signing, and src/state.stet, which saves each step with its audit entries and its mail.
