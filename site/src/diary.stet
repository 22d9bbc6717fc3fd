// The sittings so far, newest first. One that didn't hurt can be tried again, or kept as it is.
import widgets/dialog
import ./commands
import ./drawing { Elevation }
import ./fitting { Fitting }
import ./hall_store
import ./lengths { centimeters }
import ./scene { scene }
import ./session
import ./setups { Setup }
import ./wording

pub view Diary(fitting: Fitting) {
  live seat = fitting.seat()

  if not fitting.tries().is_empty() {
    <section class="stack diary">
      <div class="row">
        <h2>"What you’ve tried"</h2>
        <button class="small" on.click={ask_to_start_again()}>"Start again"</button>
      </div>
      <ol reversed>
        for index in reverse 0..fitting.tries().size {
          <Entry fitting={fitting} index={index} seat={@seat}/>
        }
      </ol>
    </section>
  }
}

view Entry(fitting: Fitting, index: Int, seat: Setup?) {
  trial = fitting.tries().get(index) else return
  number = index + 1

  <li class="plate entry" class.hurt={trial.answers.pain != :painless}>
    <div class="sketch">
      <Elevation
        scene={scene(trial.setup, fitting.shelf, fitting.profile.figure_at(number))}
        side={:side}
      />
    </div>
    <div class="words">
      <h3>"{number}. {trial.setup.posture.label}, {centimeters(trial.heights.seat)}"</h3>
      <p class="muted">{wording.summary(trial.setup)}</p>
      <p class="felt">{wording.capitalized(wording.verdict(trial))}</p>
      if not fitting.may_offer(trial.setup) {
        <small class="fate">
          if trial.answers.pain == :painless {
            "Not open to you now"
          } else {
            "Won’t be offered again"
          }
        </small>
      } else if fitting.kept_seat() == trial.setup {
        <small class="fate">"Your seat"</small>
      } else if fitting.profile.unfinished() is none {
        if seat == trial.setup { <small class="fate">"Your seat, for now"</small> }
        <div class="row">
          <button
            class="small"
            aria-label="Keep try {number}"
            on.click={commands.keep(trial.setup)}
          >
            "Keep it"
          </button>
          <button
            class="small ghost"
            aria-label="Repeat try {number}"
            on.click={
              commands.sit_on(trial.setup)
              Window.focus("advice")
            }
          >
            "Try it again"
          </button>
        </div>
      }
    </div>
  </li>
}

action ask_to_start_again() {
  skip if running

  id = copy session.sitter_id
  name = copy (session.sitter?.name else return)
  detail =
    "This clears their list of tries, their kept seat and anything that they’d asked to try next."
      + " They keep their measurements, injuries and props, and whatever hurt stays ruled out."
  if await dialog.confirm(
    "Start {name}’s fitting again?",
    detail: detail,
    accept: "Clear and start again",
    is_destructive: true,
  ) {
    seen = hall_store.latest_profile(id) else return hall_store.show_refusal(:no_such_sitter)
    commands.save(:start_again(id, seen))

    // The button that had the focus has gone with the list.
    Window.focus("advice")
  }
}
