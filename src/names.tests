// Tries names, typed in every way, at each place where the rules, the log or a question has one.
import ./family { Family }
import ./fixtures { header }
import ./mistake { Mistake }
import ./question { read_standing }

// Each row has ways to type one character, and no two rows are the same character.
const characters: List<List<Text>> = [
  ["'", "’", "‘", "ʼ"],
  ["i", "I", "İ", "ı", "I\u{307}", "i\u{307}"],
  ["í", "Í", "i\u{301}", "ı\u{301}", "İ\u{301}"],
  ["ị", "Ị", "ı\u{323}", "İ\u{323}"],
  ["z", "Z"],
  ["ż", "Ż", "Z\u{307}"],
  ["ş", "Ş", "s\u{327}"],
  ["σ", "Σ", "ς"],
  ["`"],
  ["´"],
]

// One character, and how it's typed in the rules' list and anywhere else.
data Letter { character: u8, listed: u8, typed: u8 }

type Letters = List<Letter> where 1 <= it.size <= 6

fn Letter.row(self) -> Int { Int(@character) % characters.size }

fn Letter.spelling(self, way: u8) -> Text {
  ways = characters[@row()]
  ways[Int(way) % ways.size]
}

fn as_listed(name: [Letter]) -> Text { name.map(letter => letter.spelling(letter.listed)).join("") }
fn as_typed(name: [Letter]) -> Text { name.map(letter => letter.spelling(letter.typed)).join("") }

fn fill_in(template: Str, name: [Letter]) -> Text {
  template.replace("LISTED", as_listed(name)).replace("TYPED", as_typed(name))
}

fn family_of(fields: Str, name: [Letter]) -> Family {
  Family.read(`{"time_zone": "UTC", ` + fill_in(fields, name) + "}")
}

fn is_family_call(family: Family, called: Str) -> Bool {
  family.use(family.child("Maya"), "calls", called) is :family_call
}

test "a call with one of the family is a family call, however their name is typed" (name: Letters) {
  for fields in [
    `"parents": ["LISTED"], "children": [{"name": "Maya"}]`,
    `"relatives": ["LISTED"], "children": [{"name": "Maya"}]`,
    `"relatives": ["LISTED", "TYPED"], "children": [{"name": "Maya"}]`,
    `"children": [{"name": "Maya"}, {"name": "LISTED"}]`,
  ] {
    expect is_family_call(family_of(fields, name), as_typed(name))
  }
}

// It follows an i, so that the dot of a ż can't be taken for that one's.
test "two ways to type a character match just if it's the same character" {
  letter = Letter { character: u8(each(0..characters.size)), listed: u8(each(0..6)), typed: 0 }
  family = family_of(`"relatives": ["LiLISTED"], "children": [{"name": "Maya"}]`, [letter])
  expect not is_family_call(family, "Li")
  for row, ways in characters {
    for way in ways {
      expect is_family_call(family, "Li{way}") == (row == letter.row())
    }
  }
}

test "only a relative's name may be listed twice, however it's typed" (name: Letters) {
  for fields in [
    `"parents": ["LISTED", "TYPED"], "children": []`,
    `"parents": ["LISTED"], "relatives": ["TYPED"], "children": []`,
    `"parents": ["LISTED"], "children": [{"name": "TYPED"}]`,
    `"relatives": ["LISTED", "TYPED"], "children": [{"name": "TYPED"}]`,
    `"children": [{"name": "LISTED"}, {"name": "TYPED"}]`,
    `"activities": [{"name": "LISTED"}, {"name": "TYPED"}], "children": []`,
  ] {
    expect family_of(fields, name) fails Mistake.listed_twice(_)
  }
}

test "a child, an activity and a device match however they're typed" (name: Letters) {
  family = family_of(
    `"activities": [{"name": "LISTED"}, {"name": "chess", "inside": "TYPED"}],`
      + ` "children": [{"name": "LISTED"}]`,
    name,
  )
  rows = """
    LISTED,LISTED,calls,LISTED,2027-01-07 16:00,
    TYPED,TYPED,calls,TYPED,2027-01-07 16:00,2027-01-07 16:10
    TYPED,tv,TYPED,,2027-01-07 16:00,
    """
  now = family.calendar.read("2027-01-07 16:30")
  standing = read_standing(family, as_typed(name), header + fill_in(rows, name), now)
  expect standing.child.name == as_listed(name)
  expect standing.still_on.map(activity => activity.name) == [as_listed(name)]
  expect family.use(standing.child, "calls", as_typed(name)) is :activity(_)
}

test "a parent's word or pause is theirs, however their name is typed" (name: Letters) {
  family = family_of(
    `"parents": ["LISTED"], "children": [{"name": "Maya",`
      + ` "bonuses": [{"date": "2027-01-07", "minutes": 5, "past_bedtime_by": "TYPED"}],`
      + ` "pauses": [{"from": "2027-01-07 16:00", "until": "2027-01-07 17:00", "by": "TYPED"}]}]`,
    name,
  )
  now = family.calendar.read("2027-01-07 16:30")
  standing = read_standing(family, "Maya", header, now)
  expect standing.ledger.bonuses[0].past_bedtime_by == as_listed(name)
  expect standing.today.pauses[0].rule.source == as_listed(name)
}

test "every letter matches its own capital and small form, beside either apostrophe" {
  for code in 0..0x2_0000 {
    letter = "{Char.of(u32(code)) else continue}"
    expect name_key(unicode.upper(letter)) == name_key(letter)
    expect name_key(unicode.lower(letter)) == name_key(letter)
    expect name_key("{letter}’") == name_key("{letter}'")
  }
}
