// Reads a street's name into the forms in which it's compared: keys, which show whether it's a
// duplicate, and stems, which show whether it clashes.
import /share/sign_text { close_gaps, plain_form }
import ./grouping
import ./name_parts { NameParts, split_words }
import ./numbers
import ./stemming { Stem, has_core, has_name_proper }
import ./vocabulary

// A *key* spells the whole name, and two names are exact duplicates if they have one in common. The
// likeliest stem comes first.
pub data Name {
  text: Text,                // as it was typed
  keys: List<Text>,          // each has a space only where there's a gap between two digits
  gapless_keys: List<Text>,  // without those spaces, which tell names apart but hide no clash
  has_direction: Bool,
  stems: List<Stem>,
}

// Every name is given each of these readings, in this order. stemming.stet says how each comes to
// at most this many stems.
table Reading   | max_stems: Size {
  usual         | 32  // N Oak Rd as Oak, Oak Road, North Oak and North Oak Road
  regrouped     | 32  // the same again, with U.S. Route66 as US Route 66
  as_typed      | 5   // George W Bush with its W as a letter, and not as West
  lone_letter   | 2   // E Street as East Street
  lettered_road | 2   // North Highway W as Highway W
}

pub fn Name.new(text: Str) -> Name {
  claim result.text == text
  claim result.keys.has(close_gaps(plain_form(text), ' '))
  claim result.gapless_keys == result.keys.map(key => key.replace(" ", ""))
  claim has_name_proper(result.stems, split_words(plain_form(text)))
  claim has_core(result.stems, split_words(plain_form(text)))

  // Every stem is compared with every one of another name's, and anyone can type a name. The limit
  // is the sum of the readings' `max_stems`.
  claim result.stems.size <= 73

  plain = plain_form(text)
  typed = NameParts(split_words(plain))
  regrouped: NameParts? = if grouping.may_regroup(typed.written) {
    NameParts(name_parts.regrouped_words(text))
  } else {
    none
  }

  keys = all_keys(plain, typed, regrouped)
  Name {
    text,
    gapless_keys: keys.map(key => key.replace(" ", "")),
    keys,
    has_direction: stemming.has_direction(typed)
      or (regrouped is some(other) and stemming.has_direction(other)),
    stems: all_stems(typed, regrouped),
  }
}

// The Soundex code that's shown for the name.
pub fn Name.code(self) -> Text { @stems.first()?.code else "" }

// `regrouped` is none if the name has nothing to regroup.
fn all_stems(typed: NameParts, regrouped: NameParts?) -> List<Stem> {
  claim has_name_proper(result, typed.written) and has_core(result, typed.written)
  claim result.size <= Reading.all.sum(reading => reading.max_stems)

  var stems = List<Stem>()
  for done, reading in Reading.all {
    invariant stems.size <= Reading.all[..done].sum(it => it.max_stems)
    invariant if Reading.all[..done].has(:usual) { has_name_proper(stems, typed.written) }
    invariant if Reading.all[..done].has(:as_typed) { has_core(stems, typed.written) }

    add_new(edit stems, stems_for(reading, typed, regrouped))
  }

  stems
}

fn stems_for(reading: Reading, typed: NameParts, regrouped: NameParts?) -> List<Stem> {
  claim result.size <= reading.max_stems

  match reading {
    :usual => stemming.usual_stems(typed)
    :regrouped => stemming.usual_stems(regrouped else return [])
    :as_typed => stemming.typed_stems(typed)
    :lone_letter => stemming.lone_letter_stems(typed)
    :lettered_road => stemming.lettered_road_stems(typed)
  }
}

fn all_keys(plain: Str, typed: NameParts, regrouped: NameParts?) -> List<Text> {
  var keys = List<Text>()
  add_new(edit keys, spoken_keys(typed))
  if regrouped is some(other) { add_new(edit keys, spoken_keys(other)) }

  // The bare letters are a key too, as typed and with abbreviations written out, so that no reading
  // of the gaps can hide a duplicate. Only a gap between two digits stays.
  in_full = typed.written.map(word => vocabulary.in_full(word)).join(" ")
  add_new(edit keys, [close_gaps(plain, ' '), close_gaps(in_full, ' ')])
  keys
}

// Both have the name's numbers spelled out. The first is also the same whichever abbreviations it
// has, and for both meanings of St or Dr.
fn spoken_keys(name: NameParts) -> List<Text> {
  in_full = name_parts.write_out_in_pieces(
    name.written.map(word => vocabulary.either_meaning(word))
  ).map(word => vocabulary.either_meaning(vocabulary.in_full(word)))
  [numbers.spell_apart(in_full), numbers.spell_apart(name.as_whole)]
}

fn add_new<T: Equal>(edit known: List<T>, take items: List<T>) {
  claim every item in old known { known.has(item) }
  claim every item in old items { known.has(item) }
  claim known.size <= old known.size + old items.size

  for item in take items {
    if not known.has(item) { known.push(item) }
  }
}
