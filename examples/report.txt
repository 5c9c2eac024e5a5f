line 3, id "1002": sent
  name: "Dr Marie-Christine Dupont-Lefèvre"
    old: "Dr Marie-Christine Dupont-Lef�", cut in the middle of a character
    new: whole

line 4, id "1003": sent
  city: "Llanfairpwllgwyngyllgogerychwyrndrobwllllantysiliogogogoch"
    old: "Llanfairpwllgwyngyll"
    new: whole
  street2: "Above the railway museum"
    old: "Above the railway mu"
    new: whole
  company: "Anglesey Woollen Mills and Visitor Centre"
    old: "Anglesey Woollen Mills and Vis"
    new: whole
  note (SHORTENED): "Leave parcels with the stationmaster"
    old: "Leave parcels with the station"
    new: "Leave parcels with the station"

line 5, id "1004": HELD BACK: required fields need 4 continuations (name 2, street 2), and the limit is 3
  the old writer sent this customer
  name: "The Executors of the Estate of the late Sir Reginald Fortescue-Smythe, Baronet"
    old: "The Executors of the Estate of"
  street: "The Old Gamekeeper's Cottage, Lower Home Farm, Great Snoring Road, Little Snoring"
    old: "The Old Gamekeeper's Cottage,"

Sent: 3, of whom 1 with an optional field shortened
Held back: 1
Customers on whom the writers differ: 3
Trailer's count: 7 (old writer: 4)
