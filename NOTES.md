# Notes

## Open questions
- **Can a document be replaced once its packet is complete?** The spec only forbids it in a voided packet. It's refused here, since the sender could otherwise undo a contract that everyone has signed.
- **Does a signature count again if the sender puts the old file back?** Not here. Every new digest ends the signatures for good, and those signers are asked again, since they may have changed their minds.
- **Should a sender be able to withdraw a packet, correct an address or send a link again?** The spec has none of these, so they don't exist. A link that went to a mistyped address can't be taken back. And if the relay refuses a request to sign, as some do at a sending limit, its signer still shows as `asked`, and only the audit trail says `undelivered`. The sender then has to start a new packet, or replace a document, which ends every signature.
- **Does the finished packet have to be a single file?** Here each document is its own download, beside a certificate that has their digests and the audit trail.
- **Who may be a sender?** Here, anyone who can reach the server and confirm an email address. They can then have it mail anyone, and quotas are for each account, so someone with enough addresses can fill its memory or its disk and stop all signing. An office may want its proxy to keep `/codes` and `/join` to itself, or the server could take a list of who may join.

## What must always hold
1. Nobody is asked to sign before every member of every earlier group has signed.
2. My signature counts only for the exact files that I was shown. If one is replaced, I'm asked again.
3. One decline voids the packet for good. It takes no more signatures or replacements, and everyone who was asked is told.
4. A packet is complete exactly when every signer holds a counting signature, and then it never changes.
5. Only the sender, and signers with their own links, can see a packet. Only my link can sign or decline for me.
6. The audit trail has every step, and none that didn't happen. Nothing in it, or any file that it cites, is ever changed or lost.

## Other rules
- A packet's title and signers are fixed when it's drafted. Once it's sent, its documents can be replaced but not added to.
- Uploading the same bytes again changes nothing. An empty file is refused, and any other type of file is taken.
- An upload that repeats an `idempotency-key` isn't done again, and gets 409 `already_done`. Drafting and sending get their first reply.
- After a replacement, the whole first group is mailed, whether or not they had signed. Later groups are mailed when their turn comes again.
- A signer can sign or decline only in their turn, so not after signing. Both are refused from a page that showed other documents than the current ones.
- The sender is mailed too when a packet is voided, along with the reason if one was given. The sender and every signer are mailed when it's complete.
- Whoever has a link acts as its signer. Each request has a new link, which a retry repeats unless the server has restarted. The old ones go on working. None expires, even once the packet is void.
- A signer can download the current files, and older ones that they signed. They see the other signers' names, and in the certificate their addresses.
- An address that's listed twice is two signers, each with their own link.
- Only a complete packet has a certificate. Its title and names are in quotes, since they're just what the sender typed. Only an address shows who had a link.
- A request to sign isn't sent if its signer's turn has ended while it waited. After a crash, a mail may arrive twice.
- Mail is retried for 30 days. If that runs out, or the relay refuses it, the audit trail gets an `undelivered` entry, even in a packet that's complete or void. A try fails if the relay takes over a minute to be ready for the mail.
- Nothing is ever deleted, including drafts and accounts, and there's no password reset.
- A packet can have 100 signers and 50 documents of 100 MiB each. Once its audit trail has 2,000 entries it takes no more uploads, but can still be signed.
- A sender can have 10,000 packets, and 100,000 files that add up to 10 GiB, counting old versions.
- A sender's packets and audit trails have 256 MiB of room, which is enough for 10,000 packets of five signers and five documents. Past it, drafting, uploading and sending get 409. Room for the answers is taken when signers are asked, so they can still sign or decline.
- One network address can try to sign or decline 2,000 times an hour, counting the tries that are refused.
- A title or a file's name can have 200 characters, a signer's name 100, and a reason 1,000. Each is one line.
