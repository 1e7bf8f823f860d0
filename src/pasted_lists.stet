// Tells the registrar what would become of each line of a pasted list, before anything is saved.
import server/backend { User }
import ./access
import ./names/likeness
import ./names/reading { Name }
import ./state { State, StreetName }

pub type Outcome = clear | resembles(Text) | skipped(Text)
pub data Line { name: Text, outcome: Outcome }

// Each line is compared with every street, so this keeps a preview quick.
const max_lines = 1_000

export query preview(user: User, db: State, area_id: Text, text: Text) -> List<Line> {
  access.permit(user.role, :keep_lists)
  _ = access.area(db, area_id)
  typed = text.lines().map(line => line.trim()).filter(line => not line.is_empty())
  if typed.size > max_lines {
    return [
      Line {
        name: "{typed.size.with_commas()} lines",
        outcome: :skipped("Paste up to {max_lines.with_commas()} at a time."),
      },
    ]
  }

  var known = db.streets.all().under(area_id).map(row => Known(row.value().name))
  var lines = List<Line>()
  for name in typed {
    outcome = outcome_for(db, area_id, name, known)
    if outcome is not :skipped(_) { known.push(Known(name)) }
    lines.push(Line { name, outcome })
  }

  lines
}

// A street that's on the list, or earlier in the pasted text.
data Known { text: Text, name: Name }

fn Known.new(text: Str) -> Known { Known { text, name: Name(text) } }

fn outcome_for(db: State, area_id: Str, text: Str, known: [Known]) -> Outcome {
  if StreetName.of(text) is none {
    return :skipped("Use up to 60 Latin letters, digits and spaces.")
  }

  name = Name(text)
  if db.duplicate_of(area_id, name) is some(refusal) { return :skipped(refusal) }
  if known.any(other => likeness.is_duplicate(name, other.name)) {
    return :skipped("It repeats an earlier line.")
  }

  look_alike = known.first_where(other => likeness.resembles(name, other.name)) else return :clear
  :resembles(look_alike.text)
}
