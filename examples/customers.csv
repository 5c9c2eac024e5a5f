id,name,street,city,postcode,street2,company,note
1001,Ann Lee,1 High Street,Leeds,LS1 4AP,,,
1002,Dr Marie-Christine Dupont-Lefèvre,12 Mill Lane,York,YO1 7HH,Flat 2,,
1003,Bo Chan,4 Station Road,Llanfairpwllgwyngyllgogerychwyrndrobwllllantysiliogogogoch,LL61 5UJ,Above the railway museum,Anglesey Woollen Mills and Visitor Centre,Leave parcels with the stationmaster
1004,"The Executors of the Estate of the late Sir Reginald Fortescue-Smythe, Baronet","The Old Gamekeeper's Cottage, Lower Home Farm, Great Snoring Road, Little Snoring",Fakenham,NR21 0HW,,,
