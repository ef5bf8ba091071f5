// What's shown after a dinner: the photograph, and an account of every token.
import fields
import extra/data_table
import ./captions
import ./chronicle { Evening }
import ./dinner { Dinner }
import ./emblems { RoleName }
import ./game
import ./photograph { Photograph }
import ./roles { Role }

pub data Entry { position: Int, course: Text, who: Text, role: Role, tokens: Int, from: Text }
pub Entry is fields.Fields

pub view EveningSummary(evening: Evening) {
  live columns = [
    data_table.column("course", "Course", sortable: false, width: 100),
    data_table.column("who", "Who", width: 100),
    data_table.column("role", "Playing", width: 160),
    data_table.column("tokens", "Tokens", width: 100, numeric: true),
    data_table.column("from", "From", sortable: false, cell_class: "wrap"),
  ]
  live table = data_table.table(
    entries(evening.dinner),
    entry => "{entry.position}",
    @columns,
    is_paged: false,
  )

  <div class="leaf-of-album">
    <Photograph
      evening={evening}
      captions={captions.notable(game.memories, evening.dinner.year)}
      class="developing"
    />
  </div>
  <section class="card ledger">
    <h3>"Where the attention went"</h3>
    <data_table.Table table={@table} label="Where the attention went" empty="Nobody took a turn.">
      view cell(entry, field) {
        if field == "role" {
          <RoleName role={entry.role}/>
        } else {
          "{@table.cell_text(entry, field)}"
        }
      }
    </data_table.Table>
  </section>
}

fn entries(dinner: Dinner) -> List<Entry> {
  List.filled_by(dinner.turns.size, position => {
    turn = dinner.turns[position]
    Entry {
      position,
      course: turn.course.label,
      who: dinner.guests[turn.seat].person.name,
      role: turn.role,
      tokens: dinner.gifts_to(position).size,
      from: sources(dinner, position),
    }
  })
}

fn sources(dinner: Dinner, turn: Size) -> Text {
  if dinner.turns[turn].upstaged_by is some(rival) {
    return "Upstaged by {dinner.guests[rival].person.name}"
  }

  var counts = Map<Text, Int>()
  for gift in dinner.gifts_to(turn) {
    counts.get_or_insert(dinner.guests[gift.from].person.name, 0) += 1
  }

  if counts.is_empty() {
    "Nobody"
  } else {
    counts.map((name, count) => "{name} {count}").join(", ")
  }
}
