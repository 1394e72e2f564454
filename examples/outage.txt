# One bus spends six hours out of range, and then crashes while it's catching up. By then, the room
# that gave most of the orders is down too.
rooms north south
buses bus12 bus14
loss 30%
repeat 20%

06:00 bus12 out-of-range
07:00 north detour 7A via Mill Street
08:00 north cancel 9B
09:00 south lift 7A
10:00 north short-turn 9B at Town Hall
11:00 north crash
12:00 bus12 crash-on-save
12:00 bus12 in-range
12:30 bus12 restart
