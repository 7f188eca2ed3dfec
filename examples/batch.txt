# Two workers spend the same money, and the one that commits is killed at once.
# Run this on a new store that has four keys to a page.
batch put a 5 put c 0 put d 0 put e 0

start ann batch expect a 5 put a 4 put b 1
start bob batch expect a 5 put a 3 put c 2
until ann batch
kill ann
finish bob
get b
pending

start cat put b 7
finish cat
pending
get a
