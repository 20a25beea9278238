// The list of sensitive taxa, and which identifications it covers. Where a name could be read two
// ways, it's covered, since a record that's hidden by mistake can still be shown later.
import text_search
import unicode
import ./table_file { invalid }

// `blur` publishes a grid square, and `withhold` publishes nothing.
pub type Protection = blur | withhold

// A species, or a whole genus if there's no epithet.
data Listing { epithet: Text?, protection: Protection }

pub type SensitiveList { by_genus: Map<Text, List<Listing>> }

pub fn parse(text: Str) -> SensitiveList {
  var by_genus = Map<Text, List<Listing>>()
  for row in table_file.rows(text, ["taxon", "protection"]) {
    [taxon, word] = row.cells else panic("a row has every column")
    (genus, epithet) = parse_name(taxon)
      else fail invalid(row.line, "the taxon has to be like Lepanthes or Atelopus varius")
    protection = Protection.from_name(word.lower_ascii())
      else fail invalid(row.line, "the protection has to be blur or withhold")
    by_genus.get_or_insert(genus, []).push(Listing { epithet, protection })
  }

  SensitiveList { by_genus }
}

// Returns the strictest protection that the list gives an identification, if any. The listed words
// may be anywhere in it, so a subspecies, a subgenus, an author or a "cf." makes no difference.
pub fn SensitiveList.protection(self, taxon: Str) -> Protection? {
  words = name_words(taxon)
  var found: Protection? = none
  for word in words {
    listings = @by_genus.get(word) else continue
    for listing in listings {
      if listing.epithet is some(epithet) and not words.has(epithet) { continue }
      if listing.protection is :withhold { return :withhold }
      found = :blur
    }
  }

  found
}

// A listing such as "Lepanthes spp." or "Telipogon Kunth" would cover nothing and give no sign of
// it, so only a bare genus or species is accepted.
fn parse_name(name: Str) -> (Text, Text?)? {
  if name.chars.any(c => c is '.' | '(' | ',') { return none }
  match name_words(name) {
    [genus] => (genus, none)
    [_, "sp" | "spp"] => none
    [genus, epithet] if is_lower_case(try unicode.words(name).last()) => (genus, epithet)
    else => none
  }
}

fn is_lower_case(word: Str) -> Bool { word == unicode.lower(word) }

// Returns a name's words without their case, accents, hyphens or invisible characters.
fn name_words(name: Str) -> List<Text> {
  var letters = ""
  for c in text_search.fold(name).chars {
    if c == '-' or unicode.is_default_ignorable(c) { continue }
    letters.push_char(if unicode.is_letter(c) { c } else { ' ' })
  }

  letters.words().map(word => Text(word))
}
