// Tells the registrar what would become of each line of a pasted list, before anything is saved.
import server/backend { User }
import ./access
import ./area_list
import ./names/likeness
import ./names/reading { Name }
import ./sifting { Sifter }
import ./state { State }

pub type Outcome = clear | resembles(Text) | skipped(Text)
pub data Line { name: Text, outcome: Outcome }

// Each line is compared with every street, so this keeps a preview quick.
const max_lines = 1_000

export query preview(user: User, db: State, area_id: Text, text: Text) -> List<Line> {
  access.permit(user.role, :keep_lists)
  _ = access.area(db, area_id)
  typed = text.lines().map(line => line.trim()).filter(line => not line.is_empty())
  if typed.size > max_lines {
    return [
      Line {
        name: "{typed.size.with_commas()} lines",
        outcome: :skipped("Paste up to {max_lines.with_commas()} at a time."),
      },
    ]
  }

  // These are the streets on the list, and then the lines so far that would join it.
  var known = area_list.names(db, area_id)
  var sifter = Sifter(:pasted_list), lines = List<Line>()
  for line in typed {
    match sifter.sift(db, area_id, line) {
      :refused(why) => lines.push(Line { name: line, outcome: :skipped(why) })
      :usable(_) => {
        name = Name(line)
        lines.push(Line { name: line, outcome: outcome_beside(known, name) })
        known.push(name)
      }
    }
  }

  lines
}

fn outcome_beside(known: [Name], name: Name) -> Outcome {
  look_alike = known.first_where(other => likeness.resembles(name, other)) else return :clear
  :resembles(look_alike.text)
}
