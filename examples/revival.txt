# Two workers are killed on their way to page 1, which is then removed. One wakes before that page
# is reused, and one after. Run this on a new store that has four keys to a page.
put a 1
put b 2
put c 3
put d 4
put e 5
put f 6
put g 7
put h 8

start ann get c
step ann
kill ann
start bob put c 30
step bob
kill bob

delete c
delete d
revive ann
finish ann

# Nobody holds page 1 now, so this split takes it for other keys.
start cat put i 9
finish cat

revive bob
finish bob
get c
