// Unicode's white space, and its two spaces that have no width.
const spaces =
  "\t\n\u{b}\u{c}\r \u{85}\u{a0}\u{1680}\u{2000}\u{2001}\u{2002}\u{2003}\u{2004}\u{2005}\u{2006}"
    + "\u{2007}\u{2008}\u{2009}\u{200a}\u{2028}\u{2029}\u{202f}\u{205f}\u{3000}\u{200b}\u{feff}"

test "any spaces, before, within or after a name, leave it the same member's" {
  for first in spaces.chars {
    for second in spaces.chars {
      for owner in ["Ann{first}Lee", "{first}ann{first}{second}LEE{second}"] {
        expect member_key(owner) == member_key("Ann Lee")
        expect member_key(owner) != member_key("AnnLee")
      }
    }
  }
}
