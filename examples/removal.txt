# A page is removed under a paused search, and isn't reused until that search has ended.
# Run this on a new store that has four keys to a page.
put a 1
put b 2
put c 3
put d 4
put e 5
put f 6
put g 7
put h 8
delete c

start ann get c
step ann

start bob delete d
until bob detach
kill bob
pending

start cat put c 9
finish cat

# This split gets a fresh page, since ann is still on her way to page 1.
start dan put i 10
finish dan
show

finish ann
put j 11
start eve put k 12
until eve split
