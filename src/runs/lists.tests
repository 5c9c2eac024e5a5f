// Lists of customers for the tests of a run, and the HELDs that go with them.

pub const header = "id,name,street,city,postcode\n"

pub const held_titles =
  "\u{feff}list_line,list_id,problem,id,name,street,city,postcode,street2,company,note"

pub const fixes_header = "list_line,list_id,id,name,street,city,postcode,street2,company,note\n"

pub const ann = "1,Ann Lee,1 High St,Leeds,LS1 4AP\n"

pub const ann_record =
  "C1       Ann Lee                       1 High St                     Leeds               LS1 4AP"

// Bo has no postcode.
pub const ann_and_bo = header + ann + "2,Bo Day,9 Mill Lane,York,\n"

pub const flat = "Wellington Court Apartment 214"

// Ann can be sent. Bo has the same id and no postcode, and Cy's id is too long.
pub const trial = """
  id,name,street,city,postcode,phone
  7,Ann Lee,1 High St,Leeds,LS1 4AP,0113 496 0000
  7,Bo Day,"Flat 2
  9 Mill Lane",York,,01904 496000
  123456789,"Fox, Cy",3 High St,Bath,BA1 1AA,

  """

pub const trial_held = """
  \u{feff}list_line,list_id,problem,id,name,street,city,postcode,street2,company,note,phone
  3,7,"postcode is required, but blank",7,Bo Day,Flat 2 9 Mill Lane,York,,,,,01904 496000
  5,123456789,"the id is over 8 bytes, and can't continue",123456789,"Fox, Cy",3 High St,Bath,BA1 1AA,,,,

  """

// Di has no street, and Ed has no city.
pub const two_held = header + """
  1,Ann Lee,1 Elm St,Boston,02134
  4,Di Gee,,Salem,01970
  '55,Ed Hay,5 Elm St,,12207

  """

// Their HELD, once the office has filled in Di's street and added to her postcode.
pub const edited_held = """
  \u{feff}list_line,list_id,problem,id,name,street,city,postcode,street2,company,note
  3,4,"street is required, but blank",4,Di Gee,4 High St,Salem,'01970-1234,,,
  4,''55,"city is required, but blank",''55,Ed Hay,5 Elm St,,12207,,,

  """

// A spreadsheet would change some of each customer's cells.
pub const at_risk = """
  id,name,street,city,postcode,company,+phone
  1,Ann Lee,1 Elm St,Boston,02134,@Home Care,+1 617 555 0100
  007,Bo Day,9 Mill Lane,,02139,,+1 617 555 0101
  =1+1,Cy Fox,,Salem,01970,"-Plus, Ltd",
  0,Di Gee,4 High St,,10115,,01904 496000

  """

pub const at_risk_held = """
  \u{feff}list_line,list_id,problem,id,name,street,city,postcode,street2,company,note,'+phone
  3,'007,"city is required, but blank",'007,Bo Day,9 Mill Lane,,'02139,,,,'+1 617 555 0101
  4,'=1+1,"street is required, but blank",'=1+1,Cy Fox,,Salem,'01970,,"'-Plus, Ltd",,
  5,0,"city is required, but blank",0,Di Gee,4 High St,,10115,,,,01904 496000

  """

// Their HELD, once Bo has a new id and Di has been corrected.
pub const at_risk_corrected_held = """
  {held_titles},'+phone
  3,'007,"city is required, but blank",'0042,Bo Day,9 Mill Lane,,'02139,,,,'+1 617 555 0101
  4,'=1+1,"street is required, but blank",'=1+1,Cy Fox,,Salem,'01970,,"'-Plus, Ltd",,
  5,0,,0,Di Gee,4 High St,Boston,'02134,,'@Home Care of Greater Boston Incorporated,,01904 496000

  """

// Ids as they're typed, once they're cleaned, and as HELD has them.
pub const odd_ids: List<(Text, Text, Text)> = [
  ("+2", "+2", "'+2"),
  ("  -3", "-3", "'-3"),
  ("\t@4", "@4", "'@4"),
  ("00", "00", "'00"),
  ("07A", "07A", "07A"),
  ("0 7", "0 7", "0 7"),
  ("1=1", "1=1", "1=1"),
  ("100", "100", "100"),
]

// The HELD for customers who have those ids, and no postcode.
pub fn odd_ids_held() -> Text {
  var held = "{held_titles}\n"
  for i, (_, _, id) in odd_ids {
    held.add("{i + 2},{id},\"postcode is required, but blank\",{id},Bo Day,9 Mill Lane,York,,,,\n")
  }

  held
}
