child,device,activity,called,start,end
Maya,tablet,games,,2027-01-04 16:00,2027-01-04 16:30
Maya,tv,video,,2027-01-04 16:15,2027-01-04 17:00
Maya,laptop,homework,,2027-01-05 17:00,2027-01-05 18:20
Maya,phone,games,,2027-01-05 19:00,2027-01-05 19:50
Maya,phone,calls,Sam,2027-01-06 20:00,2027-01-06 20:40
Maya,phone,calls,Grandma,2027-01-07 07:30,2027-01-07 08:00
Leo,tv,video,,2027-01-07 15:30,2027-01-07 16:15
Maya,tablet,games,,2027-01-07 15:40,2027-01-07 16:30
Maya,tv,video,,2027-01-07 16:00,2027-01-07 16:30
Maya,tv,video,,2027-01-08 20:30,2027-01-08 22:10
Maya,tablet,games,,2027-01-09 13:00,2027-01-09 14:40
