# A summer at a small outfitter on the Sawbill Trail.
landing Sawbill K1 K2 K3 K4 K5 K6 K7 K8
landing Kawishiwi K9 K10
landing Brule K11 K12
landing Baker
trailer Rack 6
trailer Pickup 2

# The spring's run sheet.
on 2027-03-01 09:00
run jun08 Rack Kawishiwi 2027-06-08 07:00 to Sawbill 2027-06-08 08:00
run jun18 Pickup Sawbill 2027-06-18 06:30 to Baker 2027-06-18 07:00
run jun22 Rack Brule 2027-06-22 07:00 to Sawbill 2027-06-22 08:30
run jul01 Rack Sawbill 2027-07-01 17:00 to Brule 2027-07-01 18:30
run jul13 Rack Kawishiwi 2027-07-13 07:00 to Sawbill 2027-07-13 08:00
run jul27 Pickup Baker 2027-07-27 07:00 to Sawbill 2027-07-27 07:30
run aug10 Rack Brule 2027-08-10 07:00 to Sawbill 2027-08-10 08:30
run aug24 Rack Kawishiwi 2027-08-24 07:00 to Sawbill 2027-08-24 08:00

on 2027-03-15 10:00
book Troop-112 7 Sawbill 2027-06-01 08:00 to Kawishiwi 2027-06-06 15:00
book Olson 3 Sawbill 2027-06-09 08:00 to Sawbill 2027-06-13 16:00
book Berg 4 Sawbill 2027-06-10 08:00 to Brule 2027-06-16 14:00

# The troop's canoes are still at Kawishiwi on the 7th, and the Rack only brings six back.
on 2027-04-02 14:00
book Dahl 2 Sawbill 2027-06-07 08:00 to Sawbill 2027-06-07 18:00
book Vang 1 Sawbill 2027-06-11 09:00 to Sawbill 2027-06-12 17:00
book Lund 3 Kawishiwi 2027-06-10 09:00 to Kawishiwi 2027-06-14 12:00

# Nothing lives at Baker, but the Pickup goes there.
on 2027-04-20 11:00
book Aho 2 Baker 2027-06-18 08:00 to Brule 2027-06-21 17:00
book Moen 5 Sawbill 2027-06-23 08:00 to Sawbill 2027-06-29 12:00
book Camp-Birch 6 Brule 2027-07-02 08:00 to Kawishiwi 2027-07-11 16:00
book Garcia 2 Sawbill 2027-07-03 08:00 to Sawbill 2027-07-05 18:00

on 2027-05-10 16:00
book Warsame 4 Sawbill 2027-07-14 08:00 to Baker 2027-07-19 15:00
book Nelson 2 Sawbill 2027-07-15 08:00 to Sawbill 2027-07-22 11:00
book Koski 4 Baker 2027-07-20 08:00 to Brule 2027-07-26 16:00
book Strand 2 Kawishiwi 2027-07-24 08:00 to Kawishiwi 2027-07-30 16:00
book Iverson 2 Brule 2027-08-01 08:00 to Brule 2027-08-06 16:00
book Reunion 6 Sawbill 2027-08-11 09:00 to Kawishiwi 2027-08-18 15:00

# The troop is windbound, and misses the Rack. A second run makes it good.
on 2027-06-06 19:00
return Troop-112 Kawishiwi 2027-06-08 12:00
on 2027-06-07 08:30
run jun08-again Rack Kawishiwi 2027-06-08 15:00 to Sawbill 2027-06-08 16:00

on 2027-06-16 15:00
repair K11 until 2027-06-25 12:00

# Moen is back by noon, which the old book can't tell from the end of the day.
on 2027-06-28 13:00
book Xiong 4 Sawbill 2027-06-29 13:00 to Sawbill 2027-06-30 18:00
book Peterson 9 Sawbill 2027-07-04 08:00 to Sawbill 2027-07-04 20:00

# Koski is counting on Warsame's canoes, but Warsame turns back. The Rack makes a special trip.
on 2027-07-19 12:00
return Warsame Sawbill 2027-07-19 12:00
on 2027-07-19 13:00
run jul19 Rack Sawbill 2027-07-19 17:00 to Baker 2027-07-19 17:30

on 2027-07-28 09:00
book Hill 1 Sawbill 2027-08-02 08:00 to Sawbill 2027-08-04 16:00
book Maki 2 Sawbill 2027-08-20 08:00 to Sawbill 2027-08-22 16:00
book Larson 4 Sawbill 2027-08-26 08:00 to Sawbill 2027-08-30 16:00
cancel Hill

# Iverson stays out, and then the Rack breaks an axle.
on 2027-08-06 18:00
return Iverson Brule 2027-08-08 12:00
on 2027-08-23 17:00
cancel aug24
run aug25 Pickup Kawishiwi 2027-08-25 07:00 to Sawbill 2027-08-25 08:00
