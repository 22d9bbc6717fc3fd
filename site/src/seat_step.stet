// The last step is a card to take away, with the sitter's seat and another for long days.
import icons { Icon }
import ./advice
import ./commands
import ./drawing { Drawing }
import ./fitting { Fitting }
import ./holding { HeldProps, ShortageNote, TakeProps }
import ./lengths { centimeters }
import ./postures { Joint }
import ./recipe { Recipe }
import ./scene { scene }
import ./session
import ./setups { Setup, share_a_prop }
import ./steps { Onward }
import ./trials { Draft }
import ./wording

pub view SeatStep() {
  <ShortageNote/>
  <HeldProps/>
  if session.fitting.profile.unfinished() is some(draft) {
    <section class="plate advice impasse">
      <h2>"Finish your answer first"</h2>
      <p>"You ticked pain for “{draft.setup.posture.label}”, and haven’t sent that answer."</p>
      <Onward to={:sit}>"Back to your answer"</Onward>
    </section>
  } else if session.fitting.seat() is some(seat) {
    <Card seat={seat} fitting={session.fitting}/>
  } else {
    <section class="plate advice impasse">
      if session.fitting.profile.kept is none {
        <h2>"No seat yet"</h2>
        <p>"Once a setup feels comfortable, it will be drawn here for you to take away."</p>
      } else if session.shortage?.of_kept_seat == true {
        <h2>"Your seat is in use"</h2>
        <p>
          "It will be drawn here again once its props are put back, unless you’ve found another."
        </p>
      } else {
        <h2>"Your seat can’t be offered any more"</h2>
        <p>"One of its props has left the shelf, or pain or an injury has ruled it out."</p>
      }
      <Onward to={:sit}>"Try a seat"</Onward>
    </section>
  }
}

view Card(seat: Setup, fitting: Fitting) {
  live alternative = advice.for_long_days(fitting, seat)

  <div class="seats">
    <Arrangement title="For every day" setup={seat} fitting={fitting}/>
    if @alternative is some(other) {
      <Arrangement title="For long days" setup={other} fitting={fitting}/>
    } else {
      <section class="plate advice impasse">
        <p class="eyebrow">"For long days"</p>
        <h2>"Stand and walk between sittings"</h2>
        <p>"This shelf has no second seat that’s open to you."</p>
      </section>
    }
  </div>
  <div class="notes">
    <p>
      <b>"On a long day, change over before you need to. "</b>
      "If a foot goes numb, wait for it to wake before you stand."
    </p>
    if @alternative is some(other) and share_a_prop(seat, other, fitting.shelf) {
      <p>"The two seats share a prop, so take one apart to build the other."</p>
    }
    <p class="fitted-to">{fitted_to(fitting)}</p>
    <button class="primary screen-only" on.click={Window.print()}>
      <Icon name={icons.printer}/>"Print or save this card"
    </button>
  </div>
}

view Arrangement(title: Str, setup: Setup, fitting: Fitting) {
  live is_untried = fitting.trial_of(setup) is none
  live tried = fitting.current_trial_of(setup)

  // What the sitter said about this very setup outranks what the figure has learned since.
  live figure = if @tried is some(trial) {
    fitting.profile.figure_after(Draft { setup, shelf: fitting.shelf, answers: trial.answers })
  } else {
    fitting.profile.figure()
  }

  <section class="plate arrangement">
    <div class="advice">
      <p class="eyebrow">{title}</p>
      <h2>{setup.posture.label}</h2>
    </div>
    <Drawing scene={scene(setup, fitting.shelf, @figure)}/>
    <p class="caption">{wording.directions(setup.posture)}</p>
    <Recipe setup={setup} shelf={fitting.shelf}/>
    <div class="row outcome">
      if @tried is some(trial) {
        <span class="verdict">"When you tried it: {wording.verdict(trial)}."</span>
      } else if @is_untried {
        <span class="verdict">"You haven’t tried this one yet."</span>
      } else {
        <span class="verdict">{wording.height_has_changed}</span>
      }
      <span class="row end screen-only">
        <button
          class="small"
          aria-label="Try the seat {title.lower_ascii()}"
          on.click={commands.sit_on(setup)}
        >
          if @is_untried { "Try it" } else { "Try it again" }
        </button>
        <TakeProps setup={setup} title={title}/>
      </span>
    </div>
  </section>
}

fn fitted_to(fitting: Fitting) -> Text {
  body = fitting.profile.body
  sizes = "Fitted to a {centimeters(body.thigh)} thigh, a {centimeters(body.shin)} shin"
    + " and a knee lift of {centimeters(body.knee_lift)}."
  spared = Joint.all.filter(joint => fitting.profile.is_sparing(joint)).map(joint => joint.noun)
  if spared.is_empty() {
    sizes
  } else {
    "{sizes} Go gently with your {wording.joined_with_and(spared)}."
  }
}
