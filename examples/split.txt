# A writer is killed halfway through a split, and the next one to pass completes it.
# Run this on a new store that has four keys to a page.
put a 1
put b 2
put c 3
put d 4
put e 5
put f 6

start ann put g 7
until ann split
kill ann
pending

start bob get f
finish bob

start cat put ca 8
finish cat
pending
