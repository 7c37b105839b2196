# Notes

## What must always hold
1. Nobody is asked to sign before every member of every earlier group has signed.
2. My signature counts only for the exact files that I was shown. If one is replaced or taken out after I've signed, I'm asked again.
3. One decline voids the packet for good. It takes no more signatures or replacements, and each of its signers who was asked is told, even if their name has been corrected since.
4. A packet is complete exactly when every signer holds a counting signature, and then it never changes.
5. Only the sender, and signers with their own links, can see a packet. Only my link can sign or decline for me.
6. The audit trail has every step, and none that didn't happen. Nothing in it, or any file that it cites, is ever changed or lost.
7. Only its sender can have a packet's link sent again, only to a signer whose turn it is, and doing so changes no signature.
8. With `SENDERS` set, nobody who isn't listed can join, or draft, change, send or withdraw a packet.
9. If a request to sign is refused or given up on, its sender is mailed about it.
10. Once I change a signer, no link of the former one ever works again, and nothing that they did counts for the new one or is put under the new one's name.
11. Only its sender can change a packet's signer or withdraw it, and a withdrawn packet never changes again.
12. Only its sender can take a document out of a packet, and a sent packet always has at least one.
13. Taking one out leaves the other documents, their names and their order as they were.
14. Once a packet is void or withdrawn, a signer can download only files that they signed.
15. Nobody is asked to sign again without being told of a replacement or a removal since they last signed.

## Other rules
These are the ones that neither SPEC.md nor README.md gives.

### Documents
- A document can be any file but an empty one. Uploading its current bytes again changes nothing, and putting an older version back revives no signature.
- A packet that has been sent takes no document under a new name, or under one that was taken out. A draft takes either, at the end of its list.
- A signer can download the current files, and older ones that they signed, under the names that those had. A file still counts as signed after that signature has ended.
- A download by digest can have the name of another document with the same bytes.

### Signers and their links
- A packet's title, its groups and the number of signers in each are fixed when it's drafted. An address that's listed twice is two signers, each with their own link.
- A signer can sign or decline only in their turn, so not after signing, and only from a page that showed the current documents.
- Whoever has a link acts as its signer. Each request to sign has a new link, which a retry repeats unless the server has restarted. Every link goes on working, even after the packet ends, until its signer is changed. Then whatever is asked through it gets 410, with a page that shows nothing of the packet.
- Changing a signer to the same name and address changes nothing. Any difference makes a new signer, and so does putting someone back. The new one has the former one's number and group, and nothing else of theirs.
- A signer's page has the other signers' names, but not their addresses, and says why a packet was voided or withdrawn. Only the sender sees `undelivered`, which lasts while it's that signer's turn and that's the latest audit entry about them.

### Who is mailed
- **A request to sign** goes to a signer whenever their turn comes. It's "Please sign" the first time, "Updated, please sign" after that, and "Reminder, please sign" for a resend, whether or not the last one arrived. A replacement asks the whole first group again, signed or not, but someone who keeps their turn through a removal gets no mail.
- **"Signed by everyone"** goes to the sender and every signer.
- **"Voided" and "Withdrawn"** go once to each signer who was ever asked, and to a new signer whose place was asked at their address, ignoring letter case, and has had no other address since. "Voided" goes to the sender too. Both give the reason, if there was one.
- **"No longer needed"** goes once to a former signer, only if they were themselves asked, and the new address differs by more than letter case. It's sent even if they have since been put back or the packet has ended, and they hear no more.
- **"Couldn't deliver"** goes to the sender once for each request to sign that's given up on, even if the packet has moved on. No other failed mail causes one.
- Only a request to sign, and a signer's "Signed by everyone", has a link.

### Why someone is asked again
- A signer is told that a document was replaced, that one was taken out, or both, if that has happened since they last signed, or if they never have, since they were first asked. It's said, without the document's name, on their page while the packet is open, and in each request to sign. "Please sign" says it only if that mail was held up until after they had signed.
- If a change of signer is what last ended their turn or their signature, and no document has been replaced since, "Updated, please sign" says that too, and so does their page while they wait.

### Sending mail
- A request to sign is dropped if its signer's turn ends, or they're changed, while it waits. It's written again if there's more to tell by the time that the relay is ready. After a crash, any mail may arrive twice.
- A try fails if the relay takes over a minute to be ready for the mail, or for a sign-up code, over a minute for one reply. The mail library gives a TLS handshake only 25 seconds. A refusal of the connection, or of `MAIL_FROM`, is retried whatever its code.
- When any mail about a packet is given up on, the audit trail gets an `undelivered` entry, even if the packet has ended. The log gets the packet's ID and the reason, but never a link.

### The audit trail and the certificate
- A removal adds one `removed` entry, a resend one `resent`, and a withdrawal one `withdrawn`, with the reason. A change of signer adds one `signer_changed`, even in a draft, with the new `who` and `name`, and `old_who` and `old_name`.
- Every entry goes on naming the person whom it was about, and so does "Couldn't deliver".
- Only a complete packet has a certificate, but the sender can read the rest of any packet. The certificate shows signers each other's addresses, and the former signers. Its title and names are in quotes, since they're just what the sender typed, and only an address shows who had a link.
- Signers' certificates show the draft's trail, with any file or person that was there by mistake, which a new draft avoids.

### Refusals
- A packet that has ended answers any step with 409, and a sender's with the code `complete`, `voided` or `withdrawn`, except that sending it again gets `already_sent`. A resend or a withdrawal of a draft gets 409 `not_sent`.
- A resend or a change gets 404 first if there's no such signer. In an open packet, a resend out of turn gets 409 `already_signed`, or else `not_your_turn`.
- A removal from a packet that hasn't ended gets the first that applies of 404 for a name that it doesn't have, 409 `last_document` for an open packet's last, and 409 for a full trail or room.
- An upload, a removal, a resend or a change of signer that repeats an `idempotency-key` isn't done again, and gets 409 `already_done`. Drafting, sending and withdrawing get their first reply.
- If two signers send the same `idempotency-key`, the second gets 409, but a browser sends none.
- If a signer's answer meets the hourly limit or a full store, their page says that it wasn't recorded, and to try later. If a failure may have saved it, the page says to check.

### Accounts
- An address that `SENDERS` doesn't list gets 202 from `/codes` but no mail, and 403 from `/join`. Short of a valid code, those replies and their rate limits are the same as for a listed one, so nobody can probe the list. Signers needn't be listed.
- An account that's no longer listed can log in and read its packets, and its open ones go on to their end. Any step of its own gets 403 `not_a_sender`.
- `SENDERS` that's set to nothing counts as an empty item. A domain in another script and its `xn--` form are two domains.
- Nothing is ever deleted, including drafts and accounts, and there's no password reset.

### Limits
- A title or a file's name can have 200 characters, a signer's name 100, and a reason 1,000. Each is one line.
- A packet can have 100 signers and 50 documents of 100 MiB each, not counting those that were taken out. Once its audit trail has 2,000 entries it takes no more uploads, removals, resends or changes of signer, even ones that would change nothing, but can still be signed or withdrawn.
- A sender can have 10,000 packets, and 100,000 files that add up to 10 GiB, counting old versions and removed documents.
- A sender's packets and audit trails have 256 MiB of room, which is enough for 10,000 packets of five signers and five documents. Past it, each of the sender's steps but a withdrawal gets 409. Room for the answers is taken when signers are asked, so they can still sign or decline.
- One network address can try to sign or decline 2,000 times an hour, counting the tries that are refused.
