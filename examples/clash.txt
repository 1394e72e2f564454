# South's mast fails, so for an hour neither room knows what the other has ordered.
rooms north south
buses bus12 bus14 bus31

09:00 south out-of-range
09:10 north detour 7A via Mill Street
09:12 south detour 7A via Quay
09:15 south short-turn 7A at Town Hall
09:20 south cancel 31C
10:00 south in-range
