# Notes

## Open questions
- **Should "No longer needed" go by address too?** Bo has signed, and is waiting again after a replacement. Ann corrects his name, and then changes that place to Di. The corrected Bo was never asked, so he gets no mail, though his link has stopped. The ticket says that in all but "Voided" and "Withdrawn" he's a new signer, so it's left that way.

## What must always hold
1. Nobody is asked to sign before every member of every earlier group has signed.
2. My signature counts only for the exact files that I was shown. If one is replaced or taken out after I've signed, I'm asked again.
3. One decline voids the packet for good. It takes no more signatures or replacements, and each of its signers who was asked is told, even if their name has been corrected since.
4. A packet is complete exactly when every signer holds a counting signature, and then it never changes.
5. Only the sender, and signers with their own links, can see a packet. Only my link can sign or decline for me.
6. The audit trail has every step, and none that didn't happen. Nothing in it, or any file that it cites, is ever changed or lost.
7. Only its sender can have a packet's link sent again, only to a signer whose turn it is, and doing so changes no signature.
8. With `SENDERS` set, nobody who isn't listed can join, or draft, change, send or withdraw a packet.
9. If a request to sign is refused or given up on, its sender is mailed about it.
10. Once I change a signer, no link of the former one ever works again, and nothing that they did counts for the new one or is put under the new one's name.
11. Only its sender can change a packet's signer or withdraw it, and a withdrawn packet never changes again.
12. Only its sender can take a document out of a packet, and a sent packet always has at least one.
13. Taking one out leaves the other documents, their names and their order as they were.
14. Once a packet is void or withdrawn, a signer can download only files that they signed.
15. Nobody is asked to sign again without being told of a replacement or a removal since they last signed.

## Other rules
- A packet's title, its groups and the number of signers in each are fixed when it's drafted. Once it's sent, its documents can be replaced or taken out, but not added to or put back. A complete packet takes no replacement.
- Every new digest ends the signatures for good, so putting an old file back revives none.
- Uploading the same bytes again changes nothing. An empty file is refused, and any other type of file is taken.
- An upload, a removal, a resend or a change of signer that repeats an `idempotency-key` isn't done again, and gets 409 `already_done`. Drafting, sending and withdrawing get their first reply.
- After a replacement, the whole first group is mailed, whether or not they had signed. Later groups are mailed when their turn comes again.
- Taking a document out adds one `removed` entry. A draft can lose them all. One that's gone doesn't count towards the 50, and its name can be uploaded to a draft again, at the end. Its file is kept like a replaced one, and the certificate's trail names it.
- A removal mails nobody, unless it ends signatures. Then those who lose a signature or a turn get "Updated, please sign" when their turn comes again, and anyone in the first group who hadn't signed keeps their turn and gets no mail.
- A signer is told that a document was replaced, that one was taken out, or both, if that has happened since they last signed. For someone who has never signed, it's since they were first asked, and a new signer starts afresh. It's said, without the document's name, in "Updated, please sign", in a reminder, and on their page while the packet is open, in their turn or not.
- "Please sign" says it too, but only if that mail was held up until after they had signed. A request is written again if there's more to tell by the time that the relay is ready for it.
- A removal gets the first that applies of 409 `complete`, `voided` or `withdrawn`, 404 for a name that the packet doesn't have, 409 `last_document` for an open packet's last, and 409 for a full trail or room.
- A resend mails a reminder with a new link, whether or not the last one arrived, and adds one `resent` entry. A reminder is a request to sign like any other.
- Resending to no such signer gets 404. Out of turn it gets 409, with the first that applies of `not_sent`, `complete`, `voided`, `withdrawn`, `already_signed` and `not_your_turn`.
- A signer can be changed in a draft or an open packet. The same name and address change nothing. Any difference makes a new signer, and so does putting someone back. The new one has the former one's number and group and nothing else of theirs, and gets "Please sign" in their turn.
- A change ends the former signer's signature and those of all later groups. Those who had been asked get "Updated, please sign" when their turn comes again. That mail and their page say that a signer was changed, unless a document has been replaced since, or a removal has ended a later turn of theirs.
- Whatever is asked through a former signer's link gets 410, with a page that shows nothing of the packet.
- A former signer who had been asked gets one "No longer needed" mail with no link, unless the new address is the same but for letter case. It's sent even if they have since been put back, or the packet has ended. Their waiting requests are dropped, and they hear no more.
- A change adds one `signer_changed` entry, even in a draft, with the new `who` and `name`, and `old_who` and `old_name`. Every entry goes on naming the person whom it was about, and so does a "Couldn't deliver" mail.
- "Voided" and "Withdrawn" also go, once, to a new signer who hasn't been asked, if their place had been asked at their address, ignoring letter case, and has had no other address since. They're queued when the packet ends, so an upgrade sends none for one that had ended already.
- Withdrawing ends an open packet, and adds one `withdrawn` entry with the reason. Each of its signers who was ever asked gets one "Withdrawn" mail with the reason and no link. Their page says why, and an answer gets 409. The sender can still read it all, but it has no certificate.
- Changing no such signer gets 404. Changing a signer of a finished packet, or withdrawing one, gets 409 `complete`, `voided` or `withdrawn`, and withdrawing a draft gets 409 `not_sent`. Uploading to a withdrawn packet gets 409 `withdrawn`.
- A signer can sign or decline only in their turn, so not after signing. Both are refused from a page that showed other documents than the current ones.
- The sender is mailed too when a packet is voided, along with the reason if one was given. The sender and every signer are mailed when it's complete.
- Whoever has a link acts as its signer. Each request has a new link, which a retry repeats unless the server has restarted. The old ones go on working. None expires, even once the packet is void or withdrawn, unless its signer is changed.
- A signer can download the current files, and replaced or removed ones that they signed, under the names that those had. Once the packet is void or withdrawn, they can download only files that they signed, even if that signature has ended, and their page lists no others. That goes for whoever declined too. They see the other signers' names, and in the certificate their addresses and the former signers.
- An address that's listed twice is two signers, each with their own link.
- Only a complete packet has a certificate, and each document is its own download beside it. The certificate's title and names are in quotes, since they're just what the sender typed. Only an address shows who had a link.
- A request to sign isn't sent if its signer's turn has ended while it waited. After a crash, a mail may arrive twice.
- README.md says which refusals end the tries. A refusal of the connection, or of `MAIL_FROM`, is retried whatever its code.
- Mail is retried for 30 days. If that runs out, or a refusal ends the tries, the audit trail gets an `undelivered` entry, even in a packet that's complete, void or withdrawn, and the log gets the packet's ID and the reason, but never a link.
- A try fails if the relay takes over a minute to be ready for the mail, or for a sign-up code, over a minute for one reply. Any reply may take most of that minute, but the mail library gives a TLS handshake only 25 seconds.
- For each request to sign that's given up on, the sender gets one "Couldn't deliver" mail with no link, even if the packet has moved on since. No other failed mail causes one.
- In the sender's JSON, a signer whose turn it is shows as `undelivered` while that's the latest audit entry about them. Signers' pages say "asked".
- An address that `SENDERS` doesn't list gets 202 from `/codes` but no mail, and 403 from `/join`. Short of a valid code, those replies and their rate limits are the same as for a listed one, so nobody can probe the list. Signers needn't be listed.
- `SENDERS` that's set to nothing is an empty item, so the server doesn't start. A domain in another script and its `xn--` form are two domains.
- An account that isn't listed can log in and read its packets, and its open ones go on to their end. Drafting, uploading, taking a document out, sending, resending, changing a signer and withdrawing get 403 `not_a_sender`.
- Nothing is ever deleted, including drafts and accounts, and there's no password reset.
- A packet can have 100 signers and 50 documents of 100 MiB each. Once its audit trail has 2,000 entries it takes no more uploads, removals, resends or changes of signer, even ones that would change nothing, but can still be signed or withdrawn.
- A sender can have 10,000 packets, and 100,000 files that add up to 10 GiB, counting old versions and removed documents.
- A sender's packets and audit trails have 256 MiB of room, which is enough for 10,000 packets of five signers and five documents. Past it, drafting, uploading, taking a document out, sending, resending and changing a signer get 409. Room for the answers is taken when signers are asked, so they can still sign or decline, and the sender can still withdraw.
- One network address can try to sign or decline 2,000 times an hour, counting the tries that are refused.
- A signer's refusals are all pages. At that limit, or when the store is full, the page says that their answer wasn't recorded and to try later. If a failure may have saved it, the page says to check.
- A title or a file's name can have 200 characters, a signer's name 100, and a reason 1,000. Each is one line.
