# Notes

## Rules that must always hold
1. Nothing is ever sent toward the outside sender.
2. Whatever row and column repair can rebuild is rebuilt, byte for byte.
3. Resending the listed pieces completes the file, and none of them could be left out. If the packets weren't the sender's own, the checksum fails instead, and the next list is the whole file.
4. A file or a folder is released only after its checksum matches. It's released whole, with exactly what was sent, or not at all, even through a crash, a power cut or a full disk.
5. A piece that the operator has been told is here stays here, wherever in the file it is, even through a crash or a power cut. Only a wrong checksum, a `forget` or a folder's refusal drops it.
6. Once `forget` has answered `ok`, that transfer releases nothing more and can't disturb a new sending of the file.
7. Given a list, the sender sends just the pieces that it names, or nothing if any of it is bad.
8. Nothing that a sender puts in a folder can create, change or remove anything outside that folder.
9. An unchanged folder always has the same id and pieces, so its list finishes it.
10. With `--group-read`, the group of the released files can read everything that the server puts in `DATA/released`. No other group or user gains anything, and nobody else can change anything in `DATA`.
11. Within README.md's limits, a delivery that arrives whole is never lost because others are waiting for release.
12. The server never clears away what it has released, or what was in `DATA` before its first start. A file's release may replace a file at its own place, since that's a delivery.

## Other rules
README.md has the rest. What's said of a file's pieces goes for a folder's packed form too.

### Packets and lists
- Anyone on the link may send, and so deliver a file or spoil one that's on its way. A checksum shows only that a file is whole, and not who made it.
- There's no parity for the parity, and a list never asks for parity.
- A file of which no packet arrived isn't known at all, so the operator has to know what to expect.
- The first copy of a packet is kept. One that's damaged or malformed counts as lost, and so does one that comes when the disk or the server can't take it, or isn't yet saved at a shutdown.
- If two transfers have the same id, the later one's packets are ignored until the first is forgotten. The log gives the id and both names, whatever the first one's phase.
- The log reports damaged packets, unsaved packets and clashes of ids at most once a minute each. None of the three counts toward another.
- If a sync of a transfer's pieces fails or a crash interrupts it, or a power cut soon follows it, they're copied to a new file when its next packet comes. That needs room for the copy. No packets are saved meanwhile, which can be 20 seconds for 4 GiB.

### Transfers
- The limits on unfinished and waiting transfers stop none that has begun, so either count can go higher, as when many tries fail.
- The 10,000 released or refused transfers that began last are remembered, and so is the one that ended last. Their packets are ignored.
- A failed try lets a transfer be forgotten even after a restart, or on a full disk. A try that a shutdown or a crash cuts short hasn't failed. If the disk can't save that a try failed, the next try to fail counts instead. A `forget` that can't itself be saved gets `error try-later`.

### Releases
- A release needs room for a second copy of the file. If the disk fails or fills, that copy is removed, and it's tried again until it works or is forgotten. Each failed try is logged with the transfer's id and name. After a crash, the same file may be put in place twice.
- A folder's form is only judged once its checksum matches. A refusal is logged once, with the id, the name and the reason.
- What's already in a folder's place is the same folder if it has exactly the form's entries and bytes. Whether a file's owner may run it counts, but its other permissions and its times don't. A link never matches.
- A file and a folder with the same name and checksum, such as two empty ones, are two transfers with one place. The later one's tries fail until the first is moved away.
- A folder that isn't released leaves nothing in `DATA/released`, not even its checksum's folder.
- A shutdown during a folder's release spends up to 5 seconds removing what was unpacked. The next try removes any that's left.
- A disk that can't keep a folder as it was sent, because it ignores case or modes, fails each try.

### The sweep and the start
- A sweep removes whole folders from `DATA/staging`, but only empty ones from `DATA/spool`. It goes on past what it can't remove, and logs each such thing in `DATA/staging`, but only the last in `DATA/spool`.
- A start counts as the first unless `store/state.0` or `store/state.1` has something in it. So a `DATA` that has lost its store is refused until its `spool` and `staging` are emptied. A first start is also refused if either can't be listed.
- `--inside` may share the IP address of `--outside`. What the machine itself sends, such as ARP or ICMP, is up to its firewall and the link.
- If the server is given an option twice, it takes the last value.

### The sender
- A list may have any length and order, and a piece that it names twice is sent once. An empty one sends nothing. One that can't be read, or has a bad word, gives exit 1. Giving both `--only` and `--only-from` gives exit 2.
- An option that's given twice is named, and nothing is sent, even if both have the same value.
- With `--id`, another id gives exit 1 and both ids, and an ID that isn't 16 lowercase hex digits gives exit 2.
- Resending scattered pieces takes no longer than sending the whole file, though the sender still reads all of it.
- The sender carries on if the network reports that a packet wasn't delivered, and fails if one can't leave the machine.
- The sender fails if a file has grown by the time it reads the last grid, or is longer than its size says, as a device is. It can't tell that a file will grow later, so send only finished ones.
- The sender fails if an entry of a folder has vanished, or a file in it has changed size, at any time before it finishes. If that's before it reads the last grid, it holds that grid back. It doesn't notice an entry that's added after it has listed the folder.
- A folder's path may end in one slash, but not in two. The sender follows a link that's given as the folder itself. Two names for one file are sent as two files.

### `--group-read`
- A folder that's already in its place keeps its modes, even if a crash came just after it was put there. A file that's put in place again gets new ones, which are private without the option.
- A checksum's folder gets 750 just before something is put in it. It's left as it is for a folder that's already in its place, and for a file whose place a folder has taken. If it has another group, the try fails whatever its mode.
- `DATA` and `DATA/released` keep every other bit of their modes. If either is a link, the rights go to where it leads.
- At the start, the server takes the group to be that of `DATA/staging` if that has the set-group-ID bit, and otherwise its own. In a release, it goes by the staged copy.
- Where `DATA` or `DATA/released` has another group, "everyone" means both that group and others. The log gives groups by number. A start that's refused for the group of `DATA` creates nothing. If `DATA/released` comes to have another group later, the same rule fails each try.
- The search for a right to write or another owner covers the closed folder itself, and a link's owner. It isn't made for a folder that the group may already enter.
- A disk that doesn't keep a mode gives exit 1 at the start, and fails a try.
