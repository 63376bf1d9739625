#!/bin/bash
# Sends the largest file through the built programs, and resends what's listed until it's released.
# Run it in an empty folder with 14 GB free: largest.sh SERVER SENDER [MEGABITS_A_SECOND]
# Any further arguments, such as --group-read, go to the server.
source "$(dirname "$0")/harness.sh"

head -c 4G /dev/urandom > big.iso
start_server
deliver big.iso
cmp big.iso data/released/*/big.iso
print_peak_memory

# Resending 500,000 scattered pieces takes no longer than sending them all.
seq 0 7 3499999 > list
SECONDS=0
send big.iso --only-from list | grep ' 500000 packets'
echo "$SECONDS s to resend, and $whole_seconds s to send"
((SECONDS <= whole_seconds))
