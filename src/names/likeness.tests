import ./soundex

// Compares the names both ways round, and by both functions, which all have to agree.
fn reason(a: Str, b: Str) -> Reason? {
  found = explain(Name(a), Name(b))?.reason
  expect explain(Name(b), Name(a))?.reason == found
  expect resembles(Name(a), Name(b)) == (found is not none)
  found
}

test "case, spacing, punctuation, accents and abbreviations don't hide a duplicate" {
  (a, b) = each(
    ("Oak Road", "  OAK   road "),
    ("Oak Road", "Oak Rd."),
    ("Oakwood Lane", "Oak-Wood Ln"),
    ("St. Mary’s Street", "Saint Marys St"),
    ("Peña Drive", "Pena Dr"),
    ("5th Avenue", "Fifth Ave"),
    ("21st Street", "Twenty-First Street"),
    ("N. Main St", "North Main Street"),
    ("Main St N.W.", "Main Street Northwest"),
    ("N Park Rd", "North Park Road"),
    ("Park Way", "Parkway"),
  )
  expect reason(a, b) == :duplicate
}

test "an abbreviation doesn't hide a duplicate at the start of a name, or in its middle" {
  (a, b) = each(
    ("Avenue A", "Ave. A"),
    ("Highway 9", "Hwy 9"),
    ("Old Highway 9", "Old Hwy 9"),
    ("County Road 12", "County Rd 12"),
    ("Point Reyes Road", "Pt. Reyes Rd"),
    ("Boulevard of the Allies", "Blvd of the Allies"),
    ("Route 66", "Rte 66"),
    ("Mountain View Road", "Mtn View Rd"),
    ("Center Street", "Ctr St"),
    ("Mill Creek Road", "Mill Crk Rd"),
    ("King Junior Drive", "King Jr Dr"),
    ("Saint Marys Street", "St. Mary's St"),
    ("Main Street Bridge", "Main St Bridge"),
    ("Northwest Highway", "NW Hwy"),
    ("N.W. Highway", "NW Hwy"),
    ("E Saint", "E St"),
    ("North Avenue E", "N Ave E"),
  )
  expect reason(a, b) == :duplicate
}

test "letters that only look like an abbreviation don't hide a duplicate or a clash" {
  (a, b) = each(("JR Smith", "J.R. Smith"), ("Ave Maria", "AveMaria"), ("Wy East", "Wy'east"))
  expect reason("{a} Road", "{b} Rd") == :duplicate
  expect reason("{a} Road", "{b} Lane") == :same_stem
}

test "the same letters are a duplicate, even if the gaps between them change how they're read" {
  (a, b) = each(
    ("US Highway 1", "U.S. Highway 1"),
    ("DR Horton Way", "D.R. Horton Way"),
    ("WEB Du Bois Ave", "W. E. B. Du Bois Ave"),
    ("A1 Road", "A-1 Road"),
    ("Route66", "Route 66"),
    ("5 th Avenue", "5th Avenue"),
    ("Mary's Lane", "Mary s Lane"),
    ("StJohn Road", "St John Road"),
    ("OakRd", "Oak Rd"),
  )
  expect reason(a, b) == :duplicate
}

test "they're still a duplicate if another word is abbreviated" {
  (a, b) = each(
    ("WEB Du Bois Avenue", "W. E. B. Du Bois Ave"),
    ("Rte 9W", "Route 9-W"),
    ("Mary's Lane", "Mary s Ln"),
  )
  expect reason(a, b) == :duplicate
}

test "gaps in initials or before a number hide no duplicate, and no clash" {
  (a, b) = each(
    ("JE Smith", "J.E. Smith"),
    ("CS Lewis", "C. S. Lewis"),
    ("DR Horton", "D R Horton"),
    ("WEB Du Bois", "W.E.B. Du Bois"),
    ("North US 1", "N U.S. One"),
    ("A1", "A-1"),
    ("Route66", "Rte Sixty-Six"),
  )
  expect reason("{a} Road", "{b} Rd") == :duplicate
  expect reason("{a} Road", "{b} Lane") == :same_stem
}

test "a gap between two digits makes a different name, which clashes" {
  (a, b) = each(
    ("Road 1.5", "Road 15"),
    ("Route 1-9", "Route 19"),
    ("Rd 1'5", "Road 15"),
    ("Road 1.25", "Road 12.5"),
    ("Route 20-1", "Route 21"),
    ("Road 100.5", "Road 105"),
    ("Road 00.1", "Road 0.01"),
    ("Road 1000 2000", "Road 10002000"),
    ("1.5 OakRd", "15 Oak Rd"),
  )
  expect reason(a, b) == :same_stem
}

test "it doesn't matter what makes that gap, and every other gap is still ignored" {
  (a, b) = each(
    ("Road 1.5", "Rd 1-5"),
    ("Road 1.5", "Road1 - 5"),
    ("Road 1.5", "Road 1’5"),
    ("Road 1.5", "Road One Five"),
    ("Route 20-1", "Rte 20 1"),
    ("U.S. Hwy 1", "US Highway 1"),
    ("Rte 9W", "Route 9-W"),
    ("Route66", "Route 66"),
    ("S Park Road", "Spark Road"),
  )
  expect reason(a, b) == :duplicate
}

test "initials are spelled and sounded as letters" {
  expect reason("J.E. Smith Road", "JE Smyth Lane") == :one_letter
  expect reason("C.S. Lewis Road", "CS Louis Lane") == :same_sound
}

test "a middle initial is a letter too, and an abbreviation is also spelled as it's typed" {
  expect reason("George W Bush Road", "George Bush Lane") == :one_letter
  expect reason("John E Smith Road", "Johnny Smith Lane") == :same_sound
  expect reason("Ave Maria Lane", "Ava Maria Lane") == :one_letter
  expect reason("E. E. Cummings Way", "EE Cummings Lane") == :same_stem

  // St isn't said as Street here, and a direction still doesn't count toward sound.
  expect reason("St John Road", "Stuart Court") is none
  expect reason("N C Fields Road", "N Nashville Lane") is none
  expect reason("S A Street", "St Hill Road") is none
}

test "the same spelling is a clash, even if its numbers are said differently" {
  expect reason("1 2 Road", "12 Lane") == :same_stem
}

test "an abbreviation is spelled and sounded as its whole word" {
  expect reason("Hwy 9", "Highway 8") == :one_letter
  expect reason("Ctr St", "Cantor Lane") == :same_sound
  expect reason("St Marys Road", "Saint Marys Lane") == :same_stem
  expect reason("Ctr St", "Cutter Lane") is none
}

test "a number clashes with its ordinal, and doesn't duplicate it" {
  (a, b) = each(
    ("W 42 St", "West 42nd Street"),
    ("E 42 St", "West 42nd Street"),
    ("West Forty-Two Street", "West 42nd Street"),
    ("5 Avenue", "Fifth Avenue"),
    ("5 Street", "Fifth Avenue"),
    ("2d St", "Second Street"),
    ("20 Street", "Twentieth Street"),
    ("1200 Street", "1200th Street"),
  )
  expect reason(a, b) == :same_stem
}

test "an ordinal isn't spelled or sounded as its cardinal" {
  expect reason("W 42nd St", "West 42nd Street") == :duplicate
  expect reason(each("6 Avenue", "Fire Lane"), "Fifth Avenue") is none
  expect reason("Pine Road", "Ninth Street") is none
}

test "endings, directions and a leading The are ignored" {
  (a, b) = each(
    ("Oak Road", "Oak Lane"),
    ("Oak Road", "Oak"),
    ("Park Lane", "Park Avenue"),
    ("Oak Hill Road", "Oak Hill"),
    ("Oak Grove", "Oakgrove Road"),
    ("North Main Street", "Main Road"),
    ("Main Street East", "West Main"),
    ("North Gate Road", "Northgate Lane"),
    ("The Crescent", "Crescent Road"),
  )
  expect reason(a, b) == :same_stem
}

test "Crt, Mnr and Mdws are abbreviations" {
  (a, b) = each(("Oak Crt", "Oak Court"), ("Elm Mnr", "Elm Manor"), ("Elm Mdws", "Elm Meadows"))
  expect reason(a, b) == :duplicate
}

test "Spur, Manor, Estates, Meadows and Hills are endings, and Hills isn't Hill" {
  expect reason("Oak Crt", "Oak Road") == :same_stem
  expect reason("Elm {each("Spur", "Manor", "Ests", "Meadows", "Hills")}", "Elm Road") == :same_stem
  expect reason("Elm Hills", "Elm Hill") == :same_stem
}

test "a name is tried without its direction, however that's written" {
  (a, b) = each(
    ("N.W. Main St", "Main Street"),
    ("S.E. Oak Street", "Oak Lane"),
    ("S.E. Oak Street", "N.W. Oak Street"),
    ("The North Oaks", "Oaks Road"),
    ("North Oak Hill", "Oakhill Road"),
    ("N. E Street", "E Street"),
    ("N Ave E", "Avenue E"),
    ("N St of Dreams", "Street of Dreams"),
  )
  expect reason(a, b) == :same_stem
}

test "one changed, added or dropped letter is a clash, even if the codes differ" {
  (a, b) = each(
    ("Pine Road", "Vine Street"),
    ("Carver Lane", "Karver Court"),
    ("Elm Street", "Helm Way"),
    ("Oak Road", "Oaks Road"),
    ("Oak Hill", "Oak Mill"),
    ("14th Street", "15th Avenue"),
    ("1st Street", "Fist Lane"),
  )
  expect reason(a, b) == :one_letter
}

test "the same Soundex code is a clash, however different the spelling" {
  (a, b) = each(
    ("Beach Road", "Bush Lane"),
    ("Stewart Street", "Stuart Court"),
    ("Leigh Road", "Lacey Hill Avenue"),
    ("1st Street", "Forest Lane"),
  )
  expect reason(a, b) == :same_sound
}

test "sharing only an ending, or nothing, isn't a clash" {
  (a, b) = each(
    ("Oak Road", "Elm Road"),
    ("North Road", "South Road"),
    ("The Willows", "The Crescent"),
    ("Park Lane", "Court Lane"),
    ("4th Street", "10th Street"),
    ("Lee Road", "Lard Street"),  // These would share L630 if the ending counted.
    ("N Street", "South Street"),
  )
  expect reason(a, b) is none
}

test "two names don't clash because each has a direction" {
  listed =
    each("North Cedar Street", "North Oak Street", "North Washington Street", "NE Grant Street")
  expect reason(each("North Kestrel Lane", "N.W. Kestrel Lane"), listed) is none
  expect reason("South Northgate Lane", listed) is none
}

test "nor because their directions have a half in common" {
  expect reason(each("NW Park Road", "N.W. Park Road"), each("SW Hill St", "S.W. Hill St")) is none
}

test "a direction still counts toward spelling, and toward sound if the other name has none" {
  expect reason("North Stuart Court", "North Stewart Street") == :same_sound
  expect reason("North Pine Road", "South Vine Street") == :one_letter
  expect reason("North Oak Hill", "North Oak Mill") == :one_letter
  expect reason("North Gate Road", "South Northgate Lane") == :same_stem
  expect reason("North Street Extension", "North Road Extension") == :same_stem
  expect reason("North Gait Road", "Northgate Lane") == :same_sound
  expect reason("North West Gait Road", "Westgate Lane") == :same_sound
  expect reason("North West Street Extension", each("West Road", "E West Road")) == :same_stem
}

test "a direction with only an ending after it is the name itself" {
  expect reason("North West Street", "West Street") == :same_stem
  expect reason("N.W. Highway", "Northwest Lane") == :same_stem
  expect reason(each("N.W. Highway", "Northwest Highway"), "North Oak Street") == :same_sound
  expect reason("Northwest Road", "Southwest Road") is none
}

test "a lone letter before the ending is tried as a direction, which makes no duplicate" {
  (a, b) = each(
    ("N Park", "North Park"),
    ("W Parkway", "West Parkway"),
    ("W Loop", "West Loop"),
    ("W Loop", "West Lane"),
    ("N. Ave", "North Avenue"),
    ("E Street", "East Street"),
    ("E Street NW", "East Street"),
  )
  expect reason(a, b) == :same_stem
}

test "it's tried as a letter too" {
  expect reason(each("E Street", "E St NW"), "F Road") == :one_letter
  expect Name("E Street").code() == "E000"
}

test "before two or more endings it's only a direction" {
  (a, b, expected) = each(
    ("N Park Road", "A Street", none),
    ("N Park Road", "S Hill Road", none),
    ("E Street Extension", "F Road", none),
    ("E St Ext NW", "F Road", none),
    ("N Park Road", "North Park Road", some(Reason.duplicate)),
    ("E Street Extension", "E Street", some(Reason.same_stem)),
    ("N Park", "North Park", some(Reason.same_stem)),
  )
  expect reason(a, b) == expected and reason(b, a) == expected
}

test "a road that's lettered like a direction is tried both as the road and as its direction" {
  road = each("Avenue", "Highway")
  expect reason("North {road} E", "North Road") == :same_stem
  expect reason("North {road} D", "North Road") is none
  expect reason("North {road} E", "{road} F") == :one_letter
  expect reason("North {road} N.W.", "{road} W") is none
}

test "a lettered avenue goes by its road first, and any other by its direction" {
  expect Name("North Avenue E").code() == "A150" and Name("North Highway E").code() == "N630"
  expect reason("North Avenue E", "N Avenue E") == :duplicate
  expect reason("North Highway E", "N Highway E") == :same_stem
}

test "the limits that README.md gives on leading zeros, split endings and lettered roads" {
  (a, b) = each(("County Road 01200", "County Road 1200"), ("Road 00.5", "Road 0.5"))
  expect reason(a, b) is some(found) and found is not :duplicate
  expect reason("Oak By-Pass", "Oak Road") is none
  expect reason("Avenue N", "Avenue North") == :duplicate
}

test "the evidence is the part that was compared" {
  found = explain(Name("North Stuart Ct"), Name("Stewart Street")) else panic("they clash")
  expect found.ours == Evidence { letters: "stuart", code: "S363" }
  expect found.theirs == Evidence { letters: "stewart", code: "S363" }
  expect explain(Name("14th St"), Name("15th St"))?.ours.letters == "14th"
  expect Name("North Main Street").code() == "M500"
}

fn word_from(seed: [u8]) -> Text { seed.map(n => "{Char('a' + n % 26)}").join("") }

test "any word clashes with itself and its one-letter slips, whatever the endings" (
  start: List<u8>,
  rest: List<u8>,
  ours: u8,
  theirs: u8,
) {
  (head, tail) = ("Q" + word_from(start), word_from(rest))
  name = "{head}{word_from([ours])}{tail} Road"
  expect reason(name, name) == :duplicate
  expect reason(name, "{head}{word_from([theirs])}{tail} Lane") is not none
  expect reason(name, "{head}{tail} Court") == :one_letter
}

test "ordinary names clash just when the brief says so" (a: List<u8>, b: List<u8>) {
  (ours, theirs) = ("q" + word_from(a), "q" + word_from(b))
  is_alike = soundex.code(ours) == soundex.code(theirs) or are_one_apart(ours, theirs)
  expect (reason("{ours} Boulevard", "{theirs} Terrace") is not none) == is_alike
}

test "names that both have a direction clash just when they would without" (
  a: List<u8>,
  b: List<u8>,
) {
  (ours, theirs) = ("q{word_from(a)} Boulevard", "q{word_from(b)} Terrace")
  directions: [Str] = ["North", "S", "East", "W.", "N.E.", "Northwest", "SE", "South West"]
  for first in directions {
    for second in directions {
      expect reason("{first} {ours}", "{second} {theirs}") == reason(ours, theirs)
    }
  }
}
