// Whether two street names could be mistaken for each other, and why.
import /share/letters { are_one_apart }
import ./reading { Name }
import ./stemming { Stem }

// The strongest reason comes first.
pub type Reason = duplicate | same_stem | one_letter | same_sound

// The part of a name that was compared, and its Soundex code.
pub data Evidence { letters: Text, code: Text? }

pub data Likeness { reason: Reason, ours: Evidence, theirs: Evidence }

pub spec fn share_key(a: Name, b: Name) -> Bool {
  opaque

  any key in a.keys { b.keys.has(key) }
}

pub proof fn sharing_is_mutual(a: Name, b: Name) {
  about share_key(a, b)
  claim share_key(a, b) == share_key(b, a)
}

pub fn is_duplicate(a: Name, b: Name) -> Bool {
  claim result == share_key(a, b)

  a.keys.any(key => b.keys.has(key))
}

// Whether they'd be duplicates if gaps between digits didn't count, as with Road 1.5 and Road 15.
pub fn match_without_gaps(a: Name, b: Name) -> Bool {
  a.gapless_keys.any(key => b.gapless_keys.has(key))
}

pub fn resembles(a: Name, b: Name) -> Bool {
  both_directed = a.has_direction and b.has_direction
  is_duplicate(a, b)
    or match_without_gaps(a, b)
    or a.stems.any(
      ours => b.stems.any(theirs => reason_for(ours, theirs, both_directed) is not none)
    )
}

// Returns the strongest likeness between two names, or none if they don't resemble each other.
pub fn explain(a: Name, b: Name) -> Likeness? {
  // The clashes that people are shown are just those that can stop an approval.
  claim (result is not none) == resembles(a, b)
  claim (result?.reason == :duplicate) == is_duplicate(a, b)

  both_directed = a.has_direction and b.has_direction
  var best: Likeness? = none
  for ours in a.stems {
    for theirs in b.stems {
      reason = reason_for(ours, theirs, both_directed) else continue
      if best is some(found) and Int(found.reason) <= Int(reason) { continue }
      best = Likeness(reason, ours, theirs)
    }
  }

  // Keys that match are reported whether or not any of the stems are alike.
  if a.keys.first_where(it => b.keys.has(it)) is some(letters) {
    key = Evidence { letters, code: none }
    return Likeness { reason: :duplicate, ours: best?.ours else key, theirs: best?.theirs else key }
  }

  if best?.reason == :same_stem { return best }
  gapless = a.gapless_keys.first_where(it => b.gapless_keys.has(it)) else return best
  whole = Evidence { letters: gapless, code: none }
  Likeness { reason: :same_stem, ours: whole, theirs: whole }
}

// `both_directed` says that each stem's name has a direction before its name proper. A direction
// takes up most of a Soundex code, so then it doesn't count toward sound.
pub fn reason_for(a: Stem, b: Stem, both_directed: Bool) -> Reason? {
  // A leftover direction isn't compared with another direction, or NW would resemble SW, and North
  // Highway West would resemble South Highway West.
  parts = [a.direction, b.direction]
  if parts.has(:leftover) and not parts.has(:absent) { return none }

  if a.written == b.written or a.spoken == b.spoken { return :same_stem }
  if a.either_meaning == b.either_meaning or a.literal == b.literal { return :same_stem }
  if a.cardinal_forms.any(form => b.cardinal_forms.has(form)) { return :same_stem }
  if are_one_apart(a.written, b.written) or are_one_apart(a.spoken, b.spoken) { return :one_letter }
  if both_directed and parts != [:absent, :absent] { return none }
  if a.code is not none and a.code == b.code { :same_sound } else { none }
}

fn Likeness.new(reason: Reason, ours: Stem, theirs: Stem) -> Likeness {
  as_written = reason is :one_letter and are_one_apart(ours.written, theirs.written)
  Likeness { reason, ours: Evidence(ours, as_written), theirs: Evidence(theirs, as_written) }
}

fn Evidence.new(stem: Stem, as_written: Bool) -> Evidence {
  Evidence { letters: if as_written { stem.written } else { stem.spoken }, code: stem.code }
}
