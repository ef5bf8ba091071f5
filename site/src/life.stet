// The title page of one person's album: who they became, and a chart of their childhood.
import ./cameo { Cameo }
import ./choice { Attempt }
import ./chronicle { Chronicle }
import ./emblems { Emblem, RoleName }
import ./family { Person, age_of_adulthood, age_of_first_turn, best_role }
import ./roles { Role }
import ./wording { noun }

const column_width = 40
const bar_room = 110

pub view Life(person: Person, history: Chronicle) {
  <section class="card life">
    <header>
      <Cameo person={person} age={history.last_age(person)}/>
      <hgroup>
        <h3>{title(person, history)}</h3>
        <p>"Born in {person.born}"</p>
        <ul aria-label="Tokens won as a child">
          for role in tried(person) {
            <li><RoleName role={role}/> " {person.tokens_for(role)}"</li>
          }
        </ul>
      </hgroup>
    </header>
    if not person.attempts.is_empty() { <Childhood person={person}/> }
  </section>
}

pub fn title(person: Person, history: Chronicle) -> Text {
  name = if person.is_shy { "shy {person.name}" } else { "{person.name}" }
  match person.known_for() {
    some(role) if not person.attempts.is_empty() => "How {name} became the family's {noun(role)}"
    some(role) if person.role is none => "{person.name}, once the family's {noun(role)}"
    some(role) => "{person.name}, the family's {noun(role)}"
    none if history.last_age(person) < age_of_first_turn => "{person.name}, the baby"
    none if person.has_time(history.year()) => "{person.name}, who's still finding a place"
    none if not person.is_kin() => "{person.name}, who married in"
    none => "{person.name}, who grew up in the audience"
  }
}

fn tried(person: Person) -> List<Role> {
  Role.all
    .filter(role => person.attempts.any(it => it.role == role))
    .sorted_by(role => -person.tokens_for(role))
}

// Each dinner has a bar, with a band for each turn that won anything. The emblem under it is for
// the role that did best.
view Childhood(person: Person) {
  live ages = List.filled_by(age_of_adulthood - age_of_first_turn, i => age_of_first_turn + i)
  live most = max(6, @ages.map(age => at_age(person, age).sum(it => it.tokens)).max() else 0)

  <svg
    class="childhood"
    viewBox="-34 {-bar_room - 20} {@ages.size * column_width + 34} {bar_room + 70}"
    role="img"
    aria-label="The tokens that {person.name} won at each age"
  >
    <path class="axis" d="M0 0H{@ages.size * column_width}"/>
    <text x="-16" y="45">"age"</text>
    for i, age in @ages key age {
      <g data-age={age} transform="translate({i * column_width + column_width / 2} 0)">
        <Bar attempts={at_age(person, age)} unit={F64(bar_room) / F64(@most)}/>
        <text y="45">"{age}"</text>
      </g>
    }
  </svg>
}

fn at_age(person: Person, age: Int) -> List<Attempt> {
  person.attempts.filter(it => it.year == person.born + age)
}

view Bar(attempts: [Attempt], unit: F64) {
  best = best_role(attempts) else return
  total = attempts.sum(it => it.tokens)

  for i, attempt in attempts key i {
    top = attempts[..=i].sum(it => it.tokens)
    <rect
      class="role-{attempt.role.name}"
      x="-13"
      y={-unit * F64(top)}
      width="26"
      height={unit * F64(attempt.tokens)}
    />
  }
  <text class="total" y={-unit * F64(total) - 5.0}>"{total}"</text>
  <g class="best role-{best.name}" transform="translate(0 16)">
    <circle r="11"/>
    <Emblem role={best} size={14}/>
  </g>
}
