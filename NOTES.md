# Notes

## Open questions
- **Can a document be replaced once its packet is complete?** The spec only forbids it in a voided packet. It's refused here, since the sender could otherwise undo a contract that everyone has signed.
- **Does a signature count again if the sender puts the old file back?** Not here. Every new digest ends the signatures for good, and those signers are asked again, since they may have changed their minds.
- **Should a sender be able to withdraw a packet, correct an address or send a link again?** The spec has none of these, so they don't exist. A link that went to a mistyped address can't be taken back.

## What must always hold
1. Nobody is asked to sign before every member of every earlier group has signed.
2. My signature counts only for the exact files that I was shown. If one is replaced, I'm asked again.
3. One decline voids the packet for good. It takes no more signatures or replacements, and everyone who was asked is told.
4. A packet is complete exactly when every signer holds a counting signature, and then it never changes.
5. Only the sender, and signers with their own links, can see a packet. Only my link can sign or decline for me.
6. The audit trail has every step, and nothing in it, or any file that it cites, is ever changed or lost.
