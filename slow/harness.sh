# What largest.sh and largest_folder.sh share. Each reads this with its own arguments, which are
# SERVER SENDER [MEGABITS_A_SECOND], and then any for the server, such as --group-read.
set -e
server=$1 sender=$2 rate=${3:-800} server_options=("${@:4}")
outside=127.0.0.1:17000 inside_port=17001 token=0123456789abcdef

# It's stopped when the script ends.
start_server() {
  TOKENS=ann:$token "$server" --outside $outside --inside 127.0.0.1:$inside_port "${server_options[@]}" &
  pid=$!
  trap 'kill $pid' EXIT
  sleep 1
}

send() { "$sender" "$@" --to $outside --rate "$rate"; }

# Prints the lines of the reply to a command that come before its `ok`.
lines_of() {
  exec 3<> "/dev/tcp/127.0.0.1/$inside_port"
  printf 'auth %s\n%s\n' "$token" "$1" >&3
  read -r _ <&3
  while read -r line <&3 && [[ $line != ok* ]]; do
    [[ $line != error* ]]
    echo "$line"
  done
}

# Sends a file or a folder, and resends what's listed until it's released. It sets whole_seconds to
# how long the first sending took, and status to the transfer's line in `list`.
deliver() {
  SECONDS=0
  id=$(send "$1" | cut -d ' ' -f 1)
  whole_seconds=$SECONDS
  for _ in $(seq 100); do
    sleep 2
    status=$(lines_of list)
    echo "$SECONDS s: $status"
    [[ $status != *released* ]] || break
    lines_of "missing $id" > list
    [ ! -s list ] || send "$1" --only-from list --id "$id"
  done
}

print_peak_memory() { grep VmHWM "/proc/$pid/status"; }
