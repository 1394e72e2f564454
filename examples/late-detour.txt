# A detour is lifted at once, and its own message reaches bus12 forty minutes after the lift.
rooms north south
buses bus12
loss 0%
repeat 0%
delay 1s to 1s

08:00:00 north slow bus12 by 40m
08:00:00 north detour 7A via Mill Street
08:00:05 south lift 7A
