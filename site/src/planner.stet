// Everything that the player decides before a dinner.
import ./child_card { ChildCard }
import ./duty_list { DutyList }
import ./emblems { RoleName }
import ./family { Id }
import ./game
import ./guests { Guest }
import ./plan { age_of_staying_up, can_do }
import ./roles { Job }
import ./seating { Seating }

pub view Planner() {
  <Seating/>
  <Holders/>
  <div class="planner">
    <Children/>
    <aside class="card"><Chores/></aside>
  </div>
}

// The cards are in order of age, so that they stay put while the seating changes.
view Children() {
  live children = game.seated.filter(guest => guest.is_child()).sorted_by(guest => guest.person.id)

  <section aria-label="The children">
    if @children.is_empty() {
      <p class="empty">"There are no children old enough to try anything this year."</p>
    }
    <ul class="children">
      for child in @children key child.person.id {
        seat = game.seated.find_where(guest => guest.person.id == child.person.id) else continue
        <ChildCard guest={child} seat={seat}/>
      }
    </ul>
  </section>
}

view Chores() {
  <h3>"The story and the kitchen"</h3>
  <Picker
    label="Tell the story"
    hint="reaches every seat"
    people={game.seated.filter(guest => guest.age >= age_of_staying_up)}
    chosen={game.draft.teller}
    on.pick={game.ask_for_story(value)}
  />
  for job in Job.all if job.is_chore() {
    <Picker
      label={job.label}
      hint="misses the {job.course.name}"
      people={game.seated.filter(guest => can_do(job, guest.age, game.history.family))}
      chosen={game.draft.worker(job)}
      on.pick={game.give_chore(job, value)}
    />
  }
}

view Picker(label: Str, hint: Str, people: [Guest], chosen: Id?, on.pick: Id?) {
  <label class="picker">
    <span>{label} <small>{hint}</small></span>
    <DutyList
      label={label}
      chosen={people.first_where(guest => guest.person.id == chosen)?.person.name else ""}
      on.choose={on.pick(people.first_where(guest => guest.person.name == value)?.person.id)}
    >
      <option value="">"Nobody"</option>
      for guest in people.sorted_by(guest => guest.person.id) key guest.person.id {
        <option value={guest.person.name}>{guest.person.name}</option>
      }
    </DutyList>
  </label>
}

view Holders() {
  <ul class="holders" aria-label="Who holds each role">
    for role in game.history.family.roles {
      <li>
        <RoleName role={role}/>
        if game.history.family.holder(role) is some(holder) {
          <span>{holder.name}</span>
        } else {
          <em>"free"</em>
        }
      </li>
    }
  </ul>
}
