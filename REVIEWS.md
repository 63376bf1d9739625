# Reviews

## 2027-01-09, of d29442b
All of this was run through the built programs, on loopback, as root. Rights were judged by reading owners, groups and modes back, and never by acting as another user.

### Bugs
**1. `--group-read` lets in the wrong group, without a word, if `DATA` has another group than the server's files.**

    mkdir -m 700 data; chgrp 4242 data      # any group but the server's own
    tmp/main ... --data data --group-read &
    tmp/send numbers.txt --to ...

- Right: the group that the released file has can read it (rule 12), and no other group gains anything (rule 13). Failing that, the server says why and exits 1, as the ticket asks.
- Seen: it starts, and the transfer is `released`, with no warning. The file has 640 and the server's group, but `DATA` has 710 and group 4242. So the server's group can't enter `DATA`, and can read nothing. Group 4242 has gained the right to enter.
- An administrator's `mkdir` and `chown USER` leave just such a `DATA`. So does README.md's advice to "run the server with that as its primary group", once the server has run with another. With all of an old `DATA` in group 4242, `DATA/released` got 750 too, so that group could list the checksums. Neither group could read the new releases.
- It's the same if an old `DATA` and `DATA/released` are given the new group and the set-group-ID bit. New files still had the server's own group, which can't enter. README.md does say to set that bit before the first start.

**2. The server won't start if `DATA/released` is a link that leads out of `DATA`.** This is a small one, since nothing is lost and it's loud.

    mkdir data out; ln -s ../out data/released
    tmp/main ... --data data --group-read

- Right: it starts, and the group may enter and list `out`. NOTES.md says of `DATA` and `DATA/released`, "If either is a link, that goes for where it leads."
- Seen: exit 1, with `"data/released": access is denied` and advice to edit package.stet. Both are on one disk, and it's the same without the option. A link that stays inside `DATA` works, and so does `DATA` as a link.

**3. A umask that takes away one of the owner's rights changes the modes of a new `DATA`.** This is the smallest.
- Input: `umask 177`, and a first start with `--group-read`.
- Right: `DATA` has 710 and `DATA/released` 750, as in README.md's table, since "the umask makes no difference".
- Seen: 610 and 650, with 600 for `spool`, `staging` and `store`. By those modes, only root can use them. The released file and its checksum's folder were right.

### For the owner to decide
Each of these was seen, and the notes allow it or don't speak of it.
- **Sending a released file with another layout replaces it, with no `forget`.** After a restart without the option, `--rows 8` took `numbers.txt` from 640 to 600, and undid an edit that had been made to it inside. The ticket says that earlier releases keep their modes, and names only a `forget` as the way to release one anew.
- **100 stray packets stop all new deliveries.** Each begins a transfer that never expires, so an operator has to forget them one by one. A real file that's sent meanwhile is `no-such-transfer`, with a line in the log.
- **One forged packet that comes first spoils a transfer.** Nothing wrong is released, but the whole file has to be sent again. Anyone on the link can also deliver a file of their own, which the package server can now read at once.
- **`missing` answers `ok 0` for a refused folder,** just as for a released one. Only `list` and the log tell them apart.
- **A released file that's removed inside doesn't come back when it's sent again.** It stays `released` until it's forgotten.
- **The sender exits 0 if a folder changes midway, in two ways.** If a file is added, the folder is released without it. If one is rewritten at the same size, the checksum fails.
- **The search for a right to write doesn't look at owners.** With another user owning `DATA/spool` and a checksum's folder, behind a `DATA` of 700, the server still let the group in. If that user is in the group, they can now change those.
- **NOTES.md's open question stands.** With `DATA` at 700 and `DATA/released` at 770, the server names the path and exits 1.

### Tried, with nothing wrong
- 150 random layouts with 5% to 90% loss, repeats, shuffling and `kill -9`, against a separate model. Each list finished its file, and no piece that was tried could be left out.
- 4 GiB, killed both as it came and as it was checked, and finished by its list. One byte more is refused. A list of 16 million pieces took 0.6 s.
- 25 random folders of odd names and contents that look like entries, a path of 1,024 bytes, 99,000 folders at depth 20, and 20,000 at depth 500. Each took seconds at most. `DATA/released` was also sent to its own server.
- 1,500 small files and 1,000 of 100 kB, one straight after another. Failing releases among good ones, two senders racing with `forget`, a second server on the same `DATA`, and a spool cut short.
- Links, pipes and devices as the sender's file or list, odd words in a list, and odd names for `DATA`.
- Junk datagrams of up to 65,507 bytes, which got no reply. A client without a token, and 13 odd values of `--inside`, most of them wildcards.
- Default ACLs on `DATA`, and a umask of 000.

Not tried: a full disk, a power cut, and two files with one id.

## 2027-01-09, of bdace7c
This looks where the review above didn't. The code is the same, and that review's three bugs weren't tried again. All of it was run through the built programs, on loopback, as root.

### Bugs
**1. Small folders that are sent one after another are lost whole, on a link that loses nothing.**

    for p in $(seq 500); do
      mkdir -p p/pkg$p
      for f in $(seq 20); do echo $p $f > p/pkg$p/f$f; done
    done
    for p in p/*; do tmp/send $p --to 127.0.0.1:7000; done   # to a new server, with the default options

- Right: all 500 are released. That's 1,500 packets in all, and each folder came whole before the next began. README.md says of small files that come faster than the server takes them, "Faster ones wait in memory, up to 16,384 packets."
- Seen: in five runs, only 137 to 207 were released, and the other 293 to 363 were gone. Every `send` exited 0, and the socket dropped nothing. The lost ones aren't in `list`, and `missing` gives `error no-such-transfer`, so the operator gets no list for them. Everything that `list` does show is `released`.
- The only sign is one line in the log, which names one of them: `dropped packets of dcfd9b60c48aa36d pkg220/: too many transfers are unfinished (logged at most once a minute)`.
- Plain files are lost too, if they follow large releases. After two folders of 90,000 empty files each, 300 one-line files were sent at about 80 a second, which is half of README.md's rate. Three runs lost 17, 78 and none.
- It depends on how fast the disk releases. Nothing was lost with `--rate 1`, with 500 folders of one file each, or with 1,000 small files alone.
- NOTES.md does say that packets are dropped while 100 transfers are unfinished. It's counted as a bug all the same, since README.md says that they wait, and nothing here was stray, stuck or short of a piece.

### For the owner to decide
- **The server deletes what it didn't make, if `DATA` already has a `staging` or a `spool`.** With `own/staging/rel-1.2/x`, `own/spool/mail` and a first start with `--data own`, both were gone 11 seconds later, and the log named neither. NOTES.md allows that, but README.md doesn't warn of it, and `--data .` is an easy thing to type.
- **A second `--only` replaces the first, without a word.** `--only 1 --only 2` sends one packet and exits 0. A list has a line for each grid, so someone might give an `--only` for each.
- **`send .` and `send kit//` are refused,** with the rule for names, though the folder's own name is a good one. `./kit/` works.
- **If `DATA/staging` is removed while the server runs, it isn't made again for a file.** The file stays `checking`, and each try is logged as failed.
- **`--to` can't be a broadcast address.** The sender says "can't reach that address". Broadcast is one way to cross a link that can't answer ARP.

### Tried, with nothing wrong
- Two files with one id, from a real collision: 100 bytes (`0123456789` ten times) as `cJjc31+FAj` with piece size 3, 3 rows and 5 columns, and as `cu5JccH+YO` with 5, 8 and 4. The later was ignored and logged, and was released when sent again after a `forget`.
- 177 runs in which strace gave the server "disk full" from some call on, one I/O error, or a kill, at a write, sync, resize, move, mkdir or chmod. Nothing wrong was released. The list, or a new sending, then finished a file and a folder, with the right modes.
- Repeated shutdowns and kills during the check of 1.5 GB, none of which counted as a failed try. A kill at a sync of 4 GiB, after which one resend finished it. A store cut to 100 bytes gave exit 4.
- 10,500 releases with the longest names, of which the last 10,000 were remembered through a restart. 99 unfinished transfers with 16,384 grids each took about 115 MB, and restarted in half a second.
- Eleven kinds of ICMP error sent to the sender midway, and its pace at 1, 100 and 700 Mbit/s.
- Root without its power to override modes: unreadable entries in a folder, and a `DATA` whose parent can't be read or written.
- Every allowed character in a folder's names. A depth of 510 with only 128 file descriptors, and 300 connections without a token as packets came.
- IPv6 and `localhost`, options in any order, and commands with CRLF, NUL bytes, long ids or a half-closed connection.

Not tried: a power cut, a disk that's really full, a change of the clock, and acting as another user.
