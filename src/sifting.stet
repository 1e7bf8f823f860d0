// Sifts the names that someone has typed together, for those that could be proposed or recorded.
import /share/sign_text
import ./names/likeness
import ./names/reading { Name }
import ./state { State, StreetName }

pub type Source = submission | pasted_list
pub type Sifted = usable(StreetName) | refused(Text)

// Goes through the names in order, and remembers those that could be used.
pub type Sifter { source: Source, earlier: List<Name> = [] }

pub fn Sifter.new(source: Source) -> Sifter { Sifter { source } }

// Refuses a name that's ill-formed, is taken in the area, or duplicates an earlier one.
pub fn Sifter.sift(edit self, db: State, area_id: Str, typed: Str) -> Sifted {
  text = StreetName.of(typed.trim()) else return :refused(sign_text.advice)
  name = Name(text)
  if db.duplicate_of(area_id, name) is some(refusal) { return :refused(refusal) }
  if @earlier.first_where(other => likeness.is_duplicate(name, other)) is some(twin) {
    return :refused(repeat_refusal(@source, twin.text))
  }

  @earlier.push(name)
  :usable(text)
}

fn repeat_refusal(source: Source, twin: Str) -> Text {
  match source {
    :submission => "It duplicates {twin}, which is also in this submission."
    :pasted_list => "It repeats an earlier line."
  }
}
