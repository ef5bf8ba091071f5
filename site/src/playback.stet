// Plays a dinner out, one turn at a time.
import icons { Icon }
import ./chronicle { Evening }
import ./emblems { RoleName }
import ./family { age_of_adulthood }
import ./figure { head_height }
import ./moments { Deed, Moment }
import ./roles { Course }
import ./scene { seat_x }
import ./stage { Stage }
import ./tableau
import ./wording { bit, noun, reception }

const time_to_sit_down = 1s
const time_for_a_turn = 3s

pub view Playback(evening: Evening, on.finish) {
  // This is none while the family is sitting down.
  var at: Size? = none
  var is_paused = false

  live dinner = evening.dinner
  live picture = if @at is some(turn) {
    tableau.during(evening, turn)
  } else {
    tableau.before_dinner(@dinner.year, @dinner.guests)
  }

  fn advance() {
    next = @at.map(turn => turn + 1) else 0
    if next < @dinner.turns.size { @at = next } else { on.finish() }
  }

  task play {
    run while not @is_paused
    restart on @at

    await sleep(if @at is none { time_to_sit_down } else { time_for_a_turn })
    advance()
  }

  // On a narrow screen, this brings whoever is speaking into view.
  task follow_speaker {
    restart on @at

    turn = @at else return
    seats = @dinner.guests.size
    stage.slide_to(seat_x(@dinner.turns[turn].seat, seats), seats)
  }

  <Stage tableau={@picture} label="The family at dinner">
    if @at is some(turn) { <Bubble evening={evening} at={turn} key={turn}/> }
  </Stage>
  <section class="card playback" aria-label="The dinner">
    <ol class="courses">
      for course in Course.all {
        <li aria-current={if course == @picture.course { "step" }}>
          {course.label}
        </li>
      }
    </ol>
    <div class="telling">
      <div class="narration" role="status">
        if @at is some(turn) {
          <Narration moment={moments.of_turn(evening, turn)}/>
        } else {
          <p>"Everybody sits down."</p>
        }
      </div>
      // These keep room for the longest turn, since a page that shrinks at its foot has to scroll.
      for turn in 0..@dinner.turns.size {
        <div class="spacer"><Narration moment={moments.of_turn(evening, turn)}/></div>
      }
    </div>
    <div class="row">
      <button on.click={@is_paused = not @is_paused}>
        if @is_paused {
          <Icon name={icons.play}/> "Play"
        } else {
          <Icon name={icons.pause}/> "Pause"
        }
      </button>
      <button on.click={advance()}><Icon name={icons.step_forward}/>"Next"</button>
    </div>
  </section>
}

// A bubble floats above the tallest crown, and its tail reaches down toward the speaker.
view Bubble(evening: Evening, at: Size) {
  moment = moments.of_turn(evening, at)
  :deed(deed) = moment.what else return
  x = seat_x(evening.dinner.turns[at].seat, evening.dinner.guests.size)

  <p
    class="bubble role-{deed.role.name}"
    style.--x={x}
    style.--tail={14 + head_height(age_of_adulthood) - head_height(moment.who.age)}
  >
    {bit(moment.who, deed).said}
  </p>
}

view Narration(moment: Moment) {
  :deed(deed) = moment.what else return

  <p>"{moment.who.name} {bit(moment.who, deed).told}. {reception(deed)}"</p>
  if deed.lesson is some(lesson) {
    <p class="lesson">
      {wording.lesson_told(:pupil, moment.who, deed.role, moment.course, lesson)}
      if deed.handed_down_by is some(mentor) {
        " {wording.handing_down(mentor.name, deed.role, moment.who.name)}"
      }
    </p>
  }
  <div class="row">
    <RoleName role={deed.role}/>
    <span class="won">{deed.givers.size.with_noun("token", "tokens")}</span>
    if deed.is_triumph {
      <strong>"{moment.who.name} is now the family's {noun(deed.role)}!"</strong>
    }
  </div>
}
