#!/bin/bash
# Sends a folder whose packed form is just 4 GiB, in 100,000 entries, through the built programs.
# Run it in an empty folder with 14 GB free: largest_folder.sh SERVER SENDER [MEGABITS_A_SECOND]
# Any further arguments, such as --group-read, go to the server.
source "$(dirname "$0")/harness.sh"

# The small files' lines take 14 bytes each, and the large one's takes 19.
mkdir big
head -c $((99999 * 20000)) /dev/urandom | split -b 20000 -d -a 5 - big/
head -c $(((4 << 30) - 99999 * 20014 - 19)) /dev/urandom > big/large
start_server
deliver big
[[ $status == *" size=$((4 << 30)) "* ]]
diff -r big data/released/*/big
print_peak_memory
