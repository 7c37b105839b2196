# Signing packets

An HTTP service that routes documents through ordered groups of signers. A sender uses a JSON API. Each signer is emailed a link to a page where they read the documents, and sign or decline. One decline voids the packet, and replacing a document starts the signing again.

## Running it

    stet build
    SMTP=log MAIL_FROM=sign@example.com PUBLIC_URL=http://127.0.0.1:8080 tmp/main

| Setting | Meaning |
|-|-|
| `SMTP` | The mail relay's HOST:PORT, which has to offer TLS. `log` prints mail instead, for trying it out |
| `SMTP_LOGIN` | user:password@HOST, if the relay needs a login |
| `MAIL_FROM` | The address that mail comes from |
| `PUBLIC_URL` | Where signers reach the server, with no path. Behind an https proxy, also set `STET_BEHIND_PROXY=https` |
| `HOST`, `PORT`, `DATA` | Where it listens and keeps its data: 127.0.0.1, 8080 and data/ by default |

## Sending a packet

Make an account. CODE comes by mail, which here is the server's log.

    curl 127.0.0.1:8080/codes --json '{"email": "ann@example.com"}'
    curl 127.0.0.1:8080/join --json '{"email": "ann@example.com", "code": "CODE", "password": "a long password"}'

With the TOKEN that comes back, draft a packet in which Bo and Cy sign in either order, and then Di. Upload a document under its ID, and send it.

    curl 127.0.0.1:8080/packets -H 'Authorization: Bearer TOKEN' --json '{"title": "Lease", "groups": [
      [{"name": "Bo", "email": "bo@example.com"}, {"name": "Cy", "email": "cy@example.com"}],
      [{"name": "Di", "email": "di@example.com"}]]}'
    curl 127.0.0.1:8080/packets/ID/documents/lease.pdf -H 'Authorization: Bearer TOKEN' -T lease.pdf
    curl 127.0.0.1:8080/packets/ID/send -H 'Authorization: Bearer TOKEN' -X POST

Open each signer's link in a browser. Once all have signed, download the documents and the certificate, which has their digests, the signatures and the audit trail. Signers get the same files from their page.

    curl 127.0.0.1:8080/packets/ID/documents/lease.pdf -H 'Authorization: Bearer TOKEN' -o signed-lease.pdf
    curl 127.0.0.1:8080/packets/ID/certificate -H 'Authorization: Bearer TOKEN' -o certificate.txt

| Other routes | |
|-|-|
| `POST /login`, `POST /logout` | Logging in takes `email` and `password`, and returns a new `token` |
| `GET /packets` | Your packets, newest first. For more, pass a reply's `next` as `?from=` |
| `GET /packets/ID` | Its status (`draft`, `open`, `complete` or `voided`), documents and signers |
| `PUT /packets/ID/documents/NAME` | Replaces the document of that name, or adds one to a draft |
| `GET /packets/ID/trail` | The audit trail so far, as JSON |
| `GET /packets/ID/files/DIGEST` | Any version that the trail cites, by its SHA-256 |

A refusal is JSON with an `error` code and a `message`. NOTES.md has the limits and the smaller rules.

## What's proved, and what's only tested

| Proved | Only tested |
|-|-|
| The signers who are picked to be asked are all those whose turn has come, and nobody whose earlier groups lack a counting signature. No route makes a link for anyone out of turn, until the packet is complete. | That their mail is queued and reaches the right address, through crashes and outages |
| A signature or a decline is accepted exactly when it's that signer's turn and they give the current digests. Any new digest ends every signature. | That the page shows, and its form sends, those documents' digests, and that a digest is its file's SHA-256 |
| A packet is complete exactly when every signer holds a counting signature. | What the pages, the JSON and the certificate say |
| A decline voids the packet, and the signers who are picked to be told are exactly those who were ever asked. No route can change a packet that's void or complete. | That they're then mailed |
| No route can remove a packet, change or remove an audit entry or a stored version, or change a packet without adding an entry. | What each entry says, and that files survive a power loss |
| No route lets anyone but its sender make a packet or change its documents. | Signing in, that each route shows a packet only to its sender, and that a link acts only for its signer |

The proofs take the store library's word for what it saves. The rules in src/state.stet are also checked on every change, and the quotas are only checked at run time.

Start reading at src/packet.stet, which has the rules of signing, and src/state.stet, which saves each step with its audit entries and its mail.
