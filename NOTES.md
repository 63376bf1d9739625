# Notes

## Open questions
- **Who may send?** The spec asks for a checksum, and not for a signature. So anyone who can put packets on the link can deliver a file, or spoil one that's on its way. A matching checksum shows that a file is whole, and not who made it.
- **Is there parity for the parity?** The spec gives a packet for each row and each column, so there's no corner packet.
- **What if every piece is there and the checksum is wrong?** Nothing shows which piece is bad, so all are dropped, and the operator's list becomes the whole file.

## Rules that must always hold
1. Nothing is ever sent toward the outside sender.
2. Whatever row and column repair can rebuild is rebuilt, byte for byte.
3. Resending the listed pieces always completes the file.
4. No piece on the list could be left out.
5. A file is released only after its checksum matches, and never in part.
6. A piece that the operator has been told is here stays here, even through a crash or a power cut.
