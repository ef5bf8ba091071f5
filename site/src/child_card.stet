// One child's plans for the evening, and the player's say in them.
import icons { Icon }
import ./cameo { Cameo }
import ./choice
import ./dinner { tokens_for_a_role }
import ./duty_list { DutyList }
import ./emblems { RoleName }
import ./family { Person, age_of_adulthood }
import ./game
import ./guests { Guest, Seat }
import ./outlook { Prospect }
import ./plan { age_of_staying_up, can_be_mentor, can_be_pupil, can_do }
import ./roles { Job }
import ./wording { noun }

pub view ChildCard(guest: Guest, seat: Seat) {
  person = guest.person

  <li class="card child" data-name={person.name}>
    <header>
      <Cameo person={person} age={guest.age}/>
      <hgroup>
        <h3>{person.name}</h3>
        <p>{standing(guest)}</p>
      </hgroup>
    </header>
    if guest.age >= age_of_staying_up {
      <Requests guest={guest}/>
    } else {
      <p class="too-small">
        "Too small for a job or the story until the age of {age_of_staying_up}."
      </p>
    }
    if can_be_pupil(person, game.year) { <Mentoring guest={guest} seat={seat}/> }
    <ul class="prospects">
      for prospect in outlook.prospects(game.seated, seat) {
        <ProspectLine prospect={prospect} guest={guest}/>
      }
    </ul>
    <Progress guest={guest}/>
    <Pulls child={person}/>
  </li>
}

fn standing(guest: Guest) -> Text {
  if guest.person.role is some(role) { return "Age {guest.age}, the family's {noun(role)}" }
  if guest.age == age_of_adulthood - 1 { return "Age {guest.age}, with one last chance" }
  if guest.is_shy() { "Age {guest.age}, and shy" } else { "Age {guest.age}" }
}

view Requests(guest: Guest) {
  person = guest.person

  <div class="requests">
    <DutyList
      label="Job for {person.name}"
      chosen={guest.job?.name else ""}
      on.choose={game.give_job(person.id, Job.from_name(value))}
    >
      <option value="">"No job"</option>
      for job in Job.all if can_do(job, guest.age, game.history.family) {
        <option value={job.name}>{job_title(job)}</option>
      }
    </DutyList>
    <button
      aria-label="Ask {person.name} for the story"
      aria-pressed={guest.is_teller}
      on.click={game.ask_for_story(if guest.is_teller { none } else { person.id })}
    >
      <Icon name={icons.book_open}/>
      "Story"
    </button>
  </div>
}

fn job_title(job: Job) -> Text {
  role = job.role else return "{job.label} (kitchen)"
  "{job.label} ({noun(role)}{if game.history.family.has_room_for(role) { ", free" } else { "" }})"
}

view Mentoring(guest: Guest, seat: Seat) {
  live mentors = game.seated.map(it => it.person).filter(it => can_be_mentor(it, game.year))

  <div class="mentoring">
    <span aria-hidden="true">"Mentor"</span>
    <DutyList
      label="Mentor for {guest.person.name}"
      chosen={@mentors.first_where(it => it.id == guest.mentor)?.name else ""}
      on.choose={game.give_mentor(
        guest.person.id,
        @mentors.first_where(it => it.name == value)?.id,
      )}
    >
      <option value="">"No mentor"</option>
      for mentor in @mentors {
        role = mentor.role else continue
        <option value={mentor.name}>"{mentor.name} ({noun(role)})"</option>
      }
    </DutyList>
    for forecast in outlook.forecasts(game.seated, seat, game.year) {
      <p class.doomed={not forecast.is_hopeful}>{forecast.text}</p>
    }
  </div>
}

view ProspectLine(prospect: Prospect, guest: Guest) {
  <li class.doomed={not prospect.is_hopeful}>
    <span>
      match prospect.cue {
        :story => "Tells the story as "
        :job if guest.intent != prospect.role => "Has a job as "
        _ if guest.person.role == prospect.role => "Sticks to being the "
        else => "Wants to try "
      }
      <RoleName role={prospect.role}/>
    </span>
    <small>{prospect.text}</small>
  </li>
}

view Progress(guest: Guest) {
  for role in outlook.within_reach(game.history.family, guest) {
    tokens = guest.person.tokens_for(role)
    <label class="progress role-{role.name}">
      <span>{role.label}</span>
      <progress max={tokens_for_a_role} value={tokens}></progress>
      <span class="number">
        if tokens > tokens_for_a_role {
          "Enough ({tokens})"
        } else {
          "{tokens} of {tokens_for_a_role}"
        }
      </span>
    </label>
  }
}

// Shows the two things that a child's choice is made from.
view Pulls(child: Person) {
  <details>
    <summary>"How {child.name} chooses"</summary>
    <ol class="pulls">
      for role in outlook.by_appeal(game.history.family, child) {
        feeling = choice.encouragement(child.attempts, role)
        <li>
          <RoleName role={role}/>
          <small>
            "leaning {choice.leaning(child.leanings, role)}"
            if feeling > 0 {
              " + attention {feeling}"
            } else if feeling < 0 {
              " − neglect {-feeling}"
            }
          </small>
        </li>
      }
    </ol>
  </details>
}
