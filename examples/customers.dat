C1001    Ann Lee                       1 High Street                 Leeds               LS1 4AP                                                                                   
C1002    Dr Marie-Christine Dupont-Lef 12 Mill Lane                  York                YO1 7HH   Flat 2                                                                          
X1002    12029èvre                                                                                                                                                                
C1003    Bo Chan                       4 Station Road                LlanfairpwllgwyngyllLL61 5UJ  Above the railway muAnglesey Woollen Mills and VisLeave parcels with the station
X1003    14020gogerychwyrndrobwllllantysiliogogogoch                                                                                                                               
X1003    26020seum                                                                                                                                                                 
X1003    37030itor Centre                                                                                                                                                          
T000000007                                                                                                                                                                         
