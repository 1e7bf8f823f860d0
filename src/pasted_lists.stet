// Tells the registrar what would become of each line of a pasted list, before anything is saved.
import server/backend { User }
import ./access
import ./area_list
import ./names/likeness
import ./names/reading { Name }
import ./state { State, StreetName }

pub type Outcome = clear | resembles(Text) | skipped(Text)
pub data Line { name: Text, outcome: Outcome }

// Each line is compared with every street, so this keeps a preview quick.
const max_lines = 1_000

export query preview(user: User, db: State, area_id: Text, text: Text) -> List<Line> {
  access.permit(user.role, :keep_lists)
  _ = access.area(db, area_id)
  typed = text.lines().map(line => line.trim()).filter(line => not line.is_empty())
  if typed.size > max_lines {
    return [
      Line {
        name: "{typed.size.with_commas()} lines",
        outcome: :skipped("Paste up to {max_lines.with_commas()} at a time."),
      },
    ]
  }

  var known = area_list.names(db, area_id)
  var lines = List<Line>()
  for name in typed {
    outcome = outcome_for(db, area_id, name, known)
    if outcome is not :skipped(_) { known.push(Name(name)) }
    lines.push(Line { name, outcome })
  }

  lines
}

// `known` has the streets that are on the list, or earlier in the pasted text.
fn outcome_for(db: State, area_id: Str, text: Str, known: [Name]) -> Outcome {
  if StreetName.of(text) is none {
    return :skipped("Use up to 60 Latin letters, digits and spaces.")
  }

  name = Name(text)
  if db.duplicate_of(area_id, name) is some(refusal) { return :skipped(refusal) }
  if known.any(other => likeness.is_duplicate(name, other)) {
    return :skipped("It repeats an earlier line.")
  }

  look_alike = known.first_where(other => likeness.resembles(name, other)) else return :clear
  :resembles(look_alike.text)
}
