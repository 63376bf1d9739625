#!/bin/bash
# Sends a folder whose packed form is just 4 GiB, in 100,000 entries, through the built programs.
# Run it in an empty folder with 14 GB free: largest_folder.sh SERVER SENDER [MEGABITS_A_SECOND]
# Any further arguments, such as --group-read, go to the server.
set -e
server=$1 sender=$2 rate=${3:-800}
outside=127.0.0.1:17000 inside_port=17001 token=0123456789abcdef

ask() {
  exec 3<> "/dev/tcp/127.0.0.1/$inside_port"
  printf 'auth %s\n%s\n' "$token" "$1" >&3
  read -r _ <&3
  while read -r line <&3 && [[ $line != ok* ]]; do
    [[ $line != error* ]]
    echo "$line"
  done
}

# The small files' lines take 14 bytes each, and the large one's takes 19.
mkdir big
head -c $((99999 * 20000)) /dev/urandom | split -b 20000 -d -a 5 - big/
head -c $(((4 << 30) - 99999 * 20014 - 19)) /dev/urandom > big/large
TOKENS=ann:$token "$server" --outside $outside --inside 127.0.0.1:$inside_port "${@:4}" &
pid=$!
trap 'kill $pid' EXIT
sleep 1

SECONDS=0
id=$("$sender" big --to $outside --rate "$rate" | cut -d ' ' -f 1)
for _ in $(seq 100); do
  sleep 2
  status=$(ask list)
  echo "$SECONDS s: $status"
  [[ $status != *released* ]] || break
  ask "missing $id" > list
  [ ! -s list ] || "$sender" big --to $outside --rate "$rate" --only-from list --id "$id"
done

[[ $status == *" size=$((4 << 30)) "* ]]
diff -r big data/released/*/big
grep VmHWM "/proc/$pid/status"
