#!/bin/bash
# Sends the largest file through the built programs, and resends what's listed until it's released.
# Run it in an empty folder with 14 GB free: largest.sh SERVER SENDER [MEGABITS_A_SECOND]
# Any further arguments, such as --group-read, go to the server.
set -e
server=$1 sender=$2 rate=${3:-800}
outside=127.0.0.1:17000 inside_port=17001 token=0123456789abcdef

ask() {
  exec 3<> "/dev/tcp/127.0.0.1/$inside_port"
  printf 'auth %s\n%s\n' "$token" "$1" >&3
  read -r _ <&3
  while read -r line <&3 && [[ $line != ok* ]]; do
    [[ $line != error* ]]
    echo "$line"
  done
}

head -c 4G /dev/urandom > big.iso
TOKENS=ann:$token "$server" --outside $outside --inside 127.0.0.1:$inside_port "${@:4}" &
pid=$!
trap 'kill $pid' EXIT
sleep 1

SECONDS=0
id=$("$sender" big.iso --to $outside --rate "$rate" | cut -d ' ' -f 1)
whole_seconds=$SECONDS
for _ in $(seq 100); do
  sleep 2
  status=$(ask list)
  echo "$SECONDS s: $status"
  [[ $status != *released* ]] || break
  ask "missing $id" > list
  [ ! -s list ] || "$sender" big.iso --to $outside --rate "$rate" --only-from list
done

cmp big.iso data/released/*/big.iso
grep VmHWM "/proc/$pid/status"

# Resending 500,000 scattered pieces takes no longer than sending them all.
seq 0 7 3499999 > list
SECONDS=0
"$sender" big.iso --to $outside --rate "$rate" --only-from list | grep ' 500000 packets'
echo "$SECONDS s to resend, and $whole_seconds s to send"
((SECONDS <= whole_seconds))
