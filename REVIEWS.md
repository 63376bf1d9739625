# Reviews

## 2027-01-09, of d29442b
All of this was run through the built programs, on loopback, as root. Rights were judged by reading owners, groups and modes back, and never by acting as another user.

### Bugs
**1. `--group-read` lets in the wrong group, without a word, if `DATA` has another group than the server's files.**

    mkdir -m 700 data; chgrp 4242 data      # any group but the server's own
    tmp/main ... --data data --group-read &
    tmp/send numbers.txt --to ...

- Right: the group that the released file has can read it (rule 12), and no other group gains anything (rule 13). Failing that, the server says why and exits 1, as the ticket asks.
- Seen: it starts, and the transfer is `released`, with no warning. The file has 640 and the server's group, but `DATA` has 710 and group 4242. So the server's group can't enter `DATA`, and can read nothing. Group 4242 has gained the right to enter.
- An administrator's `mkdir` and `chown USER` leave just such a `DATA`. So does README.md's advice to "run the server with that as its primary group", once the server has run with another. With all of an old `DATA` in group 4242, `DATA/released` got 750 too, so that group could list the checksums. Neither group could read the new releases.
- It's the same if an old `DATA` and `DATA/released` are given the new group and the set-group-ID bit. New files still had the server's own group, which can't enter. README.md does say to set that bit before the first start.

**2. The server won't start if `DATA/released` is a link that leads out of `DATA`.** This is a small one, since nothing is lost and it's loud.

    mkdir data out; ln -s ../out data/released
    tmp/main ... --data data --group-read

- Right: it starts, and the group may enter and list `out`. NOTES.md says of `DATA` and `DATA/released`, "If either is a link, that goes for where it leads."
- Seen: exit 1, with `"data/released": access is denied` and advice to edit package.stet. Both are on one disk, and it's the same without the option. A link that stays inside `DATA` works, and so does `DATA` as a link.

**3. A umask that takes away one of the owner's rights changes the modes of a new `DATA`.** This is the smallest.
- Input: `umask 177`, and a first start with `--group-read`.
- Right: `DATA` has 710 and `DATA/released` 750, as in README.md's table, since "the umask makes no difference".
- Seen: 610 and 650, with 600 for `spool`, `staging` and `store`. By those modes, only root can use them. The released file and its checksum's folder were right.

### For the owner to decide
Each of these was seen, and the notes allow it or don't speak of it.
- **Sending a released file with another layout replaces it, with no `forget`.** After a restart without the option, `--rows 8` took `numbers.txt` from 640 to 600, and undid an edit that had been made to it inside. The ticket says that earlier releases keep their modes, and names only a `forget` as the way to release one anew.
- **100 stray packets stop all new deliveries.** Each begins a transfer that never expires, so an operator has to forget them one by one. A real file that's sent meanwhile is `no-such-transfer`, with a line in the log.
- **One forged packet that comes first spoils a transfer.** Nothing wrong is released, but the whole file has to be sent again. Anyone on the link can also deliver a file of their own, which the package server can now read at once.
- **`missing` answers `ok 0` for a refused folder,** just as for a released one. Only `list` and the log tell them apart.
- **A released file that's removed inside doesn't come back when it's sent again.** It stays `released` until it's forgotten.
- **The sender exits 0 if a folder changes midway, in two ways.** If a file is added, the folder is released without it. If one is rewritten at the same size, the checksum fails.
- **The search for a right to write doesn't look at owners.** With another user owning `DATA/spool` and a checksum's folder, behind a `DATA` of 700, the server still let the group in. If that user is in the group, they can now change those.
- **NOTES.md's open question stands.** With `DATA` at 700 and `DATA/released` at 770, the server names the path and exits 1.

### Tried, with nothing wrong
- 150 random layouts with 5% to 90% loss, repeats, shuffling and `kill -9`, against a separate model. Each list finished its file, and no piece that was tried could be left out.
- 4 GiB, killed both as it came and as it was checked, and finished by its list. One byte more is refused. A list of 16 million pieces took 0.6 s.
- 25 random folders of odd names and contents that look like entries, a path of 1,024 bytes, 99,000 folders at depth 20, and 20,000 at depth 500. Each took seconds at most. `DATA/released` was also sent to its own server.
- 1,500 small files and 1,000 of 100 kB, one straight after another. Failing releases among good ones, two senders racing with `forget`, a second server on the same `DATA`, and a spool cut short.
- Links, pipes and devices as the sender's file or list, odd words in a list, and odd names for `DATA`.
- Junk datagrams of up to 65,507 bytes, which got no reply. A client without a token, and 13 odd values of `--inside`, most of them wildcards.
- Default ACLs on `DATA`, and a umask of 000.

Not tried: a full disk, a power cut, and two files with one id.
