landing Sawbill K1 K2 K3
landing Brule
trailer Rack 2

on 2027-06-01 09:00
book Olson 3 Sawbill 2027-06-05 08:00 to Brule 2027-06-07 16:00
run fetch Rack Brule 2027-06-08 07:00 to Sawbill 2027-06-08 08:30
book Berg 2 Sawbill 2027-06-09 08:00 to Sawbill 2027-06-11 16:00
book Dahl 1 Sawbill 2027-06-10 08:00 to Sawbill 2027-06-10 18:00
book Lund 1 Brule 2027-06-10 09:00 to Brule 2027-06-12 12:00

on 2027-06-07 18:00
return Olson Brule 2027-06-08 12:00
