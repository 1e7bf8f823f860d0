// Reads a street's name into the forms in which it's compared.
import /share/sign_text
import ./grouping
import ./name_parts
import ./numbers
import ./stemming { Stem }
import ./vocabulary

// A *key* spells the whole name, and two names are exact duplicates if they have one in common. The
// likeliest stem comes first.
pub data Name {
  keys: List<Text>,          // each has a space only where there's a gap between two digits
  gapless_keys: List<Text>,  // without those spaces, which tell names apart but hide no clash
  has_direction: Bool,
  stems: List<Stem>,
}

pub fn Name.new(text: Str) -> Name {
  claim result.keys.has(sign_text.close_gaps(sign_text.plain_form(text), ' '))
  claim result.gapless_keys == result.keys.map(key => key.replace(" ", ""))
  claim stemming.has_name_proper(result.stems, name_parts.split_words(sign_text.plain_form(text)))
  claim stemming.has_core(result.stems, name_parts.split_words(sign_text.plain_form(text)))

  // Every stem is compared with every one of another name's, and anyone can type a name.
  claim result.stems.size <= 73

  plain = sign_text.plain_form(text)
  var name = Name { keys: [], gapless_keys: [], has_direction: false, stems: [] }
  written = name_parts.split_words(plain)
  name.add_reading(written)
  if grouping.may_regroup(written) { name.add_reading(name_parts.regrouped_words(text)) }
  add_new(edit name.stems, stemming.typed_stems(written))
  add_new(edit name.stems, stemming.lone_letter_stems(written))
  add_new(edit name.stems, stemming.lettered_road_stems(written))

  // The bare letters are a key too, as typed and with abbreviations written out, so that no reading
  // of the gaps can hide a duplicate. Only a gap between two digits stays.
  in_full = written.map(word => vocabulary.in_full(word)).join(" ")
  add_new(edit name.keys, [sign_text.close_gaps(plain, ' '), sign_text.close_gaps(in_full, ' ')])
  name.gapless_keys = name.keys.map(key => key.replace(" ", ""))
  name
}

fn Name.add_reading(edit self, written: [Text]) {
  claim stemming.has_name_proper(@stems, written)
  claim every stem in old @stems { @stems.has(stem) }
  claim @stems.size <= old @stems.size + 32

  lead = name_parts.lead_size(written)

  // These seldom differ, but N E Street may be Northeast Street or North E Street.
  (as_whole, in_parts) = (name_parts.read_words(written), name_parts.read_in_parts(written))
  stems = stemming.stems_of(as_whole, lead)
  if stems.any(stem => stem.direction is not :absent) { @has_direction = true }
  add_new(edit @stems, stems)
  if in_parts != as_whole { add_new(edit @stems, stemming.stems_of(in_parts, lead)) }

  in_full = name_parts.read_in_parts(written.map(word => vocabulary.either_meaning(word)))
    .map(word => vocabulary.either_meaning(vocabulary.in_full(word)))
  add_new(edit @keys, [numbers.spell_apart(in_full), numbers.spell_apart(as_whole)])
}

fn add_new<T: Equal>(edit known: List<T>, take items: List<T>) {
  claim every item in old known { known.has(item) }
  claim every item in old items { known.has(item) }
  claim known.size <= old known.size + old items.size

  for item in take items {
    if not known.has(item) { known.push(item) }
  }
}

// The Soundex code that's shown for the name.
pub fn Name.code(self) -> Text { @stems.first()?.code else "" }
