# Reviews

## 2027-01-07, at 106af43
One bug, in mail that the relay refuses. None in the rules of signing, in access or in storage.

### Bug: some refusals from the relay still stall a packet in silence
**Input.** Send a packet to one signer, through a relay that answers their `RCPT TO` with `550 5.4.1 Recipient address rejected: Access denied`. That's how Microsoft 365 refuses an unknown address. `554 5.7.1 Recipient address rejected: Access denied` and `550 5.7.1 unable to relay` do the same, and so does `554 5.7.1 Message rejected as spam` after the mail's last line.

**Right answer.** The trail gets `undelivered`, the signer shows as `undelivered`, and the sender gets "Couldn't deliver". NOTES.md says that the entry is made if "the relay refuses it", without waiting for the 30 days, and README.md said that "a refusal ends the tries at once". Trying such a mail again may be wanted, but the sender's not knowing is the fault that the ticket "Don't let a refused mail stall a packet" was about.

**What it did.** After eight minutes and two refusals, the signer had no link and still showed as `asked`. The trail ended at `asked`, and the sender had no mail. The log said "it will be retried: the mail was refused", without the packet's ID. I didn't wait out the 30 days. In the same run, `550 5.1.1`, `550 5.1.2`, `550 5.2.1` and `552 5.2.2` each gave the right answer after one try.

### For the owner to decide
These follow NOTES.md or a ticket, but could hurt someone. I saw each of them.

1. **Correcting a name can leave someone who signed with no news at all.** Al, Bo and Ed sign in that order. Al and Bo sign, Ann replaces the document, and she then corrects "Bo" to "Bo Smith" at the same address. Al declines, or Ann withdraws. Bo's only mail is the first "Please sign", and his link gets 410. He isn't told that his signature ended, or that the packet did. The former Bo isn't mailed since the address is the same, and the new one was never asked. SPEC.md says that everyone who was asked is told of a decline. Should that go by address?
2. **A signer can be asked again without hearing that a document was replaced.** In the same order, Al and Bo sign, and Ann replaces one of two documents. Al signs again, and the relay defers Bo's mail. Ann takes the other document out, and Al signs once more. The mail that Bo then gets says that a document was taken out, and to "read what's left", and his page gave only that reason too. What's left isn't what he signed. He counts as asked since the replacement, though that mail hadn't reached him.
3. **Signers see the name of a file that was uploaded by mistake.** Ann adds "Dismissal of Jo Bloggs.pdf" to a draft and takes it out before sending. Each signer's certificate has its name and digest. It also has the name and address of anyone who was changed in the draft. Should signers see the trail from before the packet was sent?
4. **A removal after a signature ends it, and mails that signer,** which the ticket says it doesn't. That's the open question in NOTES.md, and it works as described there.

### Smaller things
- A download by digest can have the name of another document with the same bytes. After Ann takes out wrong.pdf and uploads it as right.pdf, hers is called wrong.pdf. After a signer signs a.pdf and b.pdf and both are taken out, their link to b.pdf gives a.pdf. The bytes are right.
- If two signers send the same `idempotency-key`, the second gets 409, though they haven't signed. A browser sends none.

### What I tried
All of it was on the built server, with a stand-in relay over TLS.
- About 1,500 packets of 45 random steps each, with about 300 kills and restarts, against a model of my own. It compared status codes, documents, signers' statuses, who got which mail, and which files each link could download.
- Odd titles, addresses, signer numbers, cursors and file names. Names went through upload, the page's links, download and removal.
- A stranger and a caller with no token on each route of a packet, a sender who's no longer listed, a form from another site, repeated idempotency keys, and the limit on answers behind a proxy.
- 99 signers each signing twice at once, 60 uploads at once to one draft, and uploads that were cut short or overtaken by a removal or the last signature.
- Stored files that were cut short, altered or deleted. Each download got 503.
- Refused and deferred addresses among good ones, and a relay without SMTPUTF8. Good mail waited about a second at most.
- 10,000 packets, listed after a restart, and an upload and a 100 MiB download that each took about seven minutes.

I read the pages as HTML, and not in a browser. I didn't fill the disk, the memory, a sender's room or their quota of files.

## 2027-01-07, again, at 1c272d4
The code is as it was in the review above, so its bug is still open. I looked where it didn't, and found one small bug, with a slow relay. None in the rules of signing, in access or in storage.

### Bug: a relay that pauses for over 20 seconds is never given any mail
**Input.** Send a packet to one signer, through a relay that waits 21 seconds before its `220` greeting, and answers all else at once. A wait of 30 seconds does the same, and so does one of 25 before the answer to `RCPT TO`.

**Right answer.** The signer gets their link. NOTES.md says that a try fails if the relay "takes over a minute to be ready for the mail", and this one is ready in about a third of that.

**What it did.** Every try failed, eight of them in 400 seconds, with "the relay isn't accepting mail right now (at greeting)" in the log. The signer had no link and showed as `asked`, and the trail ended at `asked`. A sign-up code failed in the same way. With a wait of 19 seconds, both arrived.

### For the owner to decide
These follow NOTES.md, README.md or a ticket, but could hurt someone. I saw each of them.

1. **The wrong person can keep the documents for good by declining.** If Ann mistypes an address, whoever gets the link may well press Decline, with "Not me: wrong address". Their link goes on downloading the documents, and never expires. Ann gets 409 for changing that signer, for withdrawing and for taking the document out, so she can't stop it. Should a void packet hide its files, as a withdrawn one does?
2. **"No longer needed" can tell someone that a signature has ended when it counts.** The mail says "If you had signed, that signature no longer counts", and doesn't say which request it means. In both of these it was Al's latest mail, while he showed as `signed`:
   - Al is signers 1 and 3, and has signed as 1. In the turn of signer 3, Ann changes that one to Di.
   - Ann changes Al to Di and back again, and Al signs. The relay had deferred the mail once, so it came five minutes later.
3. **A signer can be asked again without hearing that a document was taken out.** Al and then Bo sign a lease and its schedule, and Ed is still to sign. Ann changes Al to Di, and takes the schedule out. Di signs. Bo's mail says only that a signer was changed, as his page did while he waited, so he has no reason to think that the terms differ. This needs no slow relay, unlike item 2 of the review above.
4. **Full memory stops a withdrawal.** It gets 507, so a packet with the wrong file stays open until the operator raises `STET_MEMORY`. Another sender's drafts were enough to cause that, with a limit of 200 MB. README.md names only sending and signing as what stops.

### Smaller things
- Someone who had signed shows as `waiting` on the page of a packet that was withdrawn after a replacement, and so does the signer after them, though nobody has anything to wait for.
- At the quota of 10 GiB, the refusal's `message` is just `over_quota`.

### What I tried
All of it was on the built server, with a stand-in relay over TLS.
- **Limits.** Full memory and a restart in that state, a sender's full room (302 MB of memory), 10 GiB of files, and 10,000 packets of five signers and five documents. Writes were made to fail by a limit on the size of files, and a signer was told truly that their answer wasn't recorded.
- **Stored data.** Upgrades from the builds of 439482f, 800d61a and 4dcba2f, with mail waiting, and then a removal and the remaining signatures. It refused to start, and said why, after a rollback, beside another server on the same data, and on a journal that was cut short, altered or missing.
- **Mail.** Twenty slow or failing relays, a wrong login, and up to 50 addresses at which the relay hangs. Those didn't delay another sender's mail. Six shutdowns during 100 requests to sign lost none and repeated none.
- **Text.** Every assigned Unicode character in titles, names and file names, through to the mail, the page, the download and the certificate. Invisible characters become `_` in a download's name. Separators and look-alikes in addresses.
- **Accounts.** Addresses in other scripts and letter cases, with and without SMTPUTF8, joining twice, someone else's code, and logging out before a restart.
- **HTTP.** Resumed, compressed, chunked and multipart uploads, ranges, `HEAD`, links with tracking parameters or stray credentials, and signing behind an https proxy on another port.
- **The largest packet.** 100 signers fetched its 4 MB certificate at once, and then its 100 MiB file, in 512 MB of memory.

I used no browser, and didn't move the clock, so I saw nothing expire. I didn't fill a real disk, reach 100,000 files or restore a backup.
