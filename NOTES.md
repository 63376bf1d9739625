# Notes

## Rules that must always hold
1. Nothing is ever sent toward the outside sender.
2. Whatever row and column repair can rebuild is rebuilt, byte for byte.
3. Resending the listed pieces completes the file, if the packets are the sender's own. Otherwise the checksum fails, and the next list is the whole file.
4. No piece on the list could be left out.
5. A file is released only after its checksum matches, and never in part.
6. A piece that the operator has been told is here stays here, wherever in the file it is, even through a crash or a power cut. Only a wrong checksum, a `forget` or a folder's refusal drops it.
7. Once `forget` has answered `ok`, that transfer releases nothing more and can't disturb a new sending of the file. A file that's already released stays.
8. A list from a file sends just the pieces that it names, or nothing if any of it is bad.
9. A folder is released whole, with exactly what was sent, or not at all, even through a crash, a power cut or a full disk.
10. Nothing that a sender puts in a folder can create, change or remove anything outside that folder.
11. An unchanged folder always has the same id and pieces, so its list finishes it.
12. With `--group-read`, the group can read everything that the server puts in `DATA/released`.
13. `--group-read` gives nothing to any group but that of the files it releases, nor to users outside that group, and lets nobody else change anything in `DATA`.
14. Within the limits below, a delivery that arrives whole is never lost because others are waiting for release.
15. The server never clears away what was in `DATA` before its first start. A file's release may replace a file at its own place, since that's a delivery.

## Other rules
- A folder is one transfer, of its packed form. What's said here of a file's pieces, list, checksum and limits goes for that form too.
- Anyone on the link may send, and so deliver a file or spoil one that's on its way. A checksum shows only that a file is whole, and not who made it.
- There's no parity for the parity.
- A wrong checksum drops every piece, since nothing shows which one is bad.
- The list has only pieces of the file, and never parity. That makes it no longer, and the sender needs only the file.
- The list is for the packets that have been saved so far, so ask for it once the sender has finished. It's empty while a file is being checked.
- A file of which no packet arrived isn't known at all, so the operator has to know what to expect.
- The same file with another name or layout is another transfer.
- An id is 8 bytes, so a sender can find two files that share one. If two transfers have the same id, the later one's packets are ignored until the first is forgotten. The log gives the id and both names, whatever the first one's phase. It reports at most one clash a minute, and other warnings don't count toward that.
- The first copy of a packet is kept. One that's damaged or malformed counts as lost, and so does one that comes when the disk or the server can't take it, or isn't yet saved at a shutdown. The log reports damaged packets at most once a minute, and likewise those that it couldn't save.
- A transfer is waiting if it has all its pieces and has had no failed try. It's unfinished if it's `receiving`, or is `checking` after a failed try. Neither kind expires.
- While 100 are unfinished or 10,000 are waiting, packets of new transfers are dropped and logged. The limits stop no transfer that has begun, so either count can go higher, as when many tries fail.
- The 10,000 released or refused transfers that began last are remembered, and so is the one that ended last. Their packets are ignored. To have such a file released again, forget it first.
- A transfer that's `checking` can be forgotten once a try to release it has failed, even after a restart or on a full disk, but not while another try is running. A try that a shutdown or a crash cuts short hasn't failed. If the disk can't save that a try failed, the next try to fail counts instead. A `forget` that can't itself be saved gets `error try-later`.
- A forgotten or refused transfer's pieces and any staged copy leave the disk at the next sweep, which runs every 10 seconds. It removes whatever no transfer needs from `DATA/spool` and `DATA/staging`, and logs what it can't. In `DATA/staging` that includes whole folders.
- If `DATA` holds no state that a server saved, and its `spool` or `staging` has anything in it or can't be listed, the server names that folder and exits 1. It creates, changes and removes nothing. A saved state is anything in `store/state.0` or `store/state.1`, so a `DATA` that has lost its store is refused too, until those folders are emptied.
- A release needs room for a second copy of the file. If the disk fails or fills, that copy is removed, and it's tried again until it works or is forgotten. Each failed try is logged, with the transfer's id, its name and the reason. After a crash, the same file may be put in place twice.
- If a sync of a transfer's pieces fails or a crash interrupts it, or a power cut soon follows it, they're copied to a new file when its next packet comes. That needs room for the copy. No packets are saved meanwhile, which can be 20 seconds for 4 GiB.
- `DATA` may be a link, but `DATA/released` can't be one that leads out of `DATA`. The server then exits 1.
- The server never removes a released file or folder.
- A folder's form is only judged once its checksum matches. If it then breaks a rule, the transfer is `refused`, and its id, its name and the reason are logged once.
- Whatever is already in a folder's place is never changed. If it has exactly the form's entries and bytes, the transfer is `released`, and otherwise the try fails. Whether a file's owner may run it counts, but its other permissions and its times don't. A link never matches.
- A file and a folder with the same name and checksum, such as two empty ones, are two transfers with one place. The later one's tries fail until the first is moved away.
- A folder that isn't released leaves nothing in `DATA/released`, not even its checksum's folder.
- A shutdown during a folder's release spends up to 5 seconds removing what was unpacked. The next try removes any that's left.
- A disk that can't keep a folder as it was sent, because it ignores case or modes, fails each try.
- `--inside` has to be one IP address, or `localhost`. A wildcard or another name, such as `0`, could let the outside get replies. It may share the IP address of `--outside`. What the machine itself sends, such as ARP or ICMP, is up to its firewall and the link.
- `--only-from` takes what `--only` does, at any length. A list may be in any order, and a piece that it names twice is sent once. An empty one sends nothing. A file that can't be read, or has a bad word, gives exit 1, and giving both options gives exit 2.
- Given any option twice, even with the same value, the sender names it, sends nothing and exits 2. The server takes an option's last value.
- Resending scattered pieces takes no longer than sending the whole file, though the sender still reads all of it.
- The sender carries on if the network reports that a packet wasn't delivered, and fails if one can't leave the machine.
- The sender fails if a file has grown by the time it reads the last grid, or is longer than its size says, as a device is. It can't tell that a file will grow later, so send only finished ones.
- The sender follows a link that's given as the folder itself, but none below it. Two names for one file are sent as two files.
- The sender fails if an entry of a folder has vanished, or a file has changed size, at any time before it finishes. If that's before it reads the last grid, it holds that grid back. It doesn't notice an entry that's added after it has listed the folder.
- With `--id`, the sender sends nothing unless the transfer has that id. Another id gives exit 1 and both ids, and an ID that isn't 16 lowercase hex digits gives exit 2.
- With `--group-read`, a released file has mode 640. In a released folder, a file that can be run has 750, any other file 640, and every folder 750. Without it they have 700 or 600. No owner or group is changed. The modes are promised only for a umask that leaves the owner's rights, and any such umask gives the same ones.
- What counts is whether the option is on when a transfer is released. Earlier releases keep their modes, and so does a folder that's already in its place, even if a crash came just after it was put there. A file that's put in place again gets new modes, which are private without the option.
- With the option, a checksum's folder gets 750 just before something is put in it. It's left as it is for a folder that's already in its place, and for a file whose place a folder has taken.
- With the option, the start adds the group's right to enter `DATA`, and to enter and list `DATA/released`. They keep every other bit of their modes, and one that has those rights already isn't changed. If either is a link, that goes for where it leads. If it can't be done, the server says why and exits 1. A start without the option takes nothing back.
- The group is the one that a newly released file gets. At the start, the server goes by Linux's rule: it's that of `DATA/staging` if that has the set-group-ID bit, and otherwise the server's own. In a release, it goes by the staged copy.
- If `DATA` or `DATA/released` has another group, it's left as it is where both that group and others already have the rights that are needed. Otherwise the server names the path and both groups, by number, changes no mode and exits 1. If `DATA` is the one, it creates nothing either. If `DATA/released` comes to have another group later, the same rule fails each try.
- The start needn't refuse a `DATA` in which only one of `released` and `staging` passes on another group. Each file's tries then fail, and the log says why.
- A try to put something in a checksum's folder that has another group fails, whatever its mode, and the log names it and both groups.
- The server won't let the group into a folder if it would then reach something that the group or others may write, or that belongs to neither the server's user nor root. That goes for the closed folder itself, and for a link's owner, but not for a folder that the group may already enter. Nor will it change the mode of anything that has an ACL, since that could give rights to the users whom the ACL names. It takes no right away to get round either. At the start either gives exit 1, and in a release the try fails. So does a disk that doesn't keep a mode.
