// Puts setups and suggestions into words.
import ./advice { Suggestion }
import ./fitting { Fitting }
import ./lengths { centimeters }
import ./postures { Family, Posture }
import ./props { Prop }
import ./setups { Setup, beyond }
import ./trials { Symptom, Trial, heights }

pub const height_has_changed = "Its height has changed since you tried it."

pub table invitation(posture: Posture) -> Str {
  :burmese      => "Sit Burmese style"
  :cross_legged => "Sit cross-legged"
  :astride      => "Kneel astride the cushions"
  :bench        => "Kneel on a bench"
  :chair        => "Sit on a chair"
}

pub table directions(posture: Posture) -> Str {
  :burmese      => "Sit on the front third of the seat. Lay one shin on the floor in front of the other, without crossing them."
  :cross_legged => "Sit on the front third of the seat. Cross your shins loosely, with each foot under the other knee."
  :astride      => "Kneel with the stack between your feet, and sit back until it takes your weight off your heels."
  :bench        => "Kneel up, set the bench over your calves, and sit back onto it with your toes pointing behind you."
  :chair        => "Sit forward of the backrest, with your feet flat and as far apart as your hips."
}

// What rests on the floor, or on the support.
pub table lowest_part(family: Family) -> Str {
  :crossed  => "knee"
  :kneeling => "ankle"
  :seated   => "foot"
}

pub table lowest_parts(family: Family) -> Str {
  :crossed  => "knees"
  :kneeling => "ankles"
  :seated   => "feet"
}

pub fn noun(prop: Prop) -> Text { prop.label.lower_ascii() }

pub fn support_place(setup: Setup) -> Text {
  family = setup.posture.family
  if setup.supports().size == 2 {
    "under each {lowest_part(family)}"
  } else {
    "under your {lowest_parts(family)}"
  }
}

// A setup in one line, as in "Low bench + folded blanket, with a rolled towel under your ankles".
pub fn summary(setup: Setup) -> Text {
  var names = setup.seat.map(noun)
  if setup.seat.first() is some(bottom) { names[0] = bottom.label }
  stack = names.join(" + ")
  if setup.support is some(prop) {
    "{stack}, with a {noun(prop)} {support_place(setup)}"
  } else {
    stack
  }
}

pub fn headline(next: Suggestion, fitting: Fitting) -> Text {
  match next.reason {
    :first_try | :requested | :new_posture => invitation(next.setup.posture)
    :comfortable => "This one fits"
    :resized => "Sit on this one again"
    :mends(_) | :eases_ache | :replaces => {
      last = fitting.tries().last() else panic("a change has to follow a trial")
      change(last.setup, next.setup)
    }
  }
}

fn change(from: Setup, to: Setup) -> Text {
  if from.support != to.support { return change_of_support(from, to) }
  match (beyond(from.seat, to.seat), beyond(to.seat, from.seat)) {
    ([], [added]) => "Add a {noun(added)} to the seat"
    ([removed], []) => "Take out {which(removed, from)}"
    ([removed], [added]) => "Swap {which(removed, from)} for a {noun(added)}"
    else => panic("the setups aren't one change apart")
  }
}

fn which(prop: Prop, setup: Setup) -> Text {
  is_alone = setup.props().count(it => it == prop) == 1
  if is_alone { "the {noun(prop)}" } else { "one {noun(prop)} that you sit on" }
}

fn change_of_support(from: Setup, to: Setup) -> Text {
  prop = to.support else return "Take away the support {support_place(from)}"
  "Put a {noun(prop)} {support_place(to)}{if from.support is none { "" } else { " instead" }}"
}

pub fn explanation(next: Suggestion, fitting: Fitting) -> Text {
  posture = next.setup.posture
  match next.reason {
    :first_try => "For your measurements, this is the likeliest fit on the shelf."
    :requested => "You asked to try this."
    :comfortable => "Your {lowest_parts(posture.family)} are down, your back is upright, and nothing is numb or sore."
    :resized => "{height_has_changed} {resizing(fitting)}"
    :mends(symptom) => rise(next.setup, fitting) + remedy(symptom, posture.family)
    :eases_ache => rise(next.setup, fitting) + "This shifts the load from where it ached."
    :replaces => rise(next.setup, fitting) + "Your last setup can’t be offered any more."
    :new_posture => why_move(fitting)
  }
}

fn resizing(fitting: Fitting) -> Text {
  last = fitting.tries().last() else panic("only a try can be out of date")
  (was, now) = (last.heights, heights(last.setup, fitting.shelf))
  var parts = List<Text>()
  for (part, from, to) in [("seat", was.seat, now.seat), ("support", was.support, now.support)] {
    if from != to {
      parts.push("The {part} was {centimeters(from)}, and is now {centimeters(to)}.")
    }
  }

  parts.join(" ")
}

fn rise(setup: Setup, fitting: Fitting) -> Text {
  last = fitting.tries().last() else return ""
  difference = heights(setup, fitting.shelf).seat - heights(last.setup, fitting.shelf).seat
  if difference == 0 { return "" }
  "You’ll sit {centimeters(difference.abs())} {if difference > 0 { "higher" } else { "lower" }}. "
}

table remedy(symptom: Symptom, family: Family) -> Str {
  :gap      | :crossed  => "Knees that have something to rest on let the hips relax."
  :gap      | :kneeling => "Filling the hollow takes the stretch off the tops of the feet."
  :gap      | :seated   => "Feet that reach the floor can carry the weight of the legs."
  :slump    | _         => "With the hips further above the knees, the pelvis tips forward and the back stands by itself."
  :numbness | :seated   => "This lifts the thighs off the chair’s edge, where it presses on a nerve."
  :numbness | _         => "This gives the folded leg more room, so less presses on its nerves."
}

fn why_move(fitting: Fitting) -> Text {
  if fitting.tries().last() is some(last)
      and fitting.profile.objection(last.setup.posture) is not none {
    "Your last posture is ruled out now, so here is one that isn’t."
  } else {
    "A different posture looks more promising than another change of props."
  }
}

// What the sitter said about a trial, as in "knees hovered and back slumped".
pub fn verdict(trial: Trial) -> Text {
  answers = trial.answers
  var complaints = answers.symptoms().map(symptom => complaint(symptom, trial.setup.posture.family))
  if answers.pain != :painless {
    pain = if answers.pain == :sharp { "sharp pain" } else { "an ache" }
    places = answers.places.map(joint => joint.noun)
    complaints.push(
      if places.is_empty() { pain } else { "{pain} in the {joined_with_and(places)}" }
    )
  }

  if complaints.is_empty() { "comfortable" } else { joined_with_and(complaints.map(it => it[..])) }
}

fn complaint(symptom: Symptom, family: Family) -> Text {
  match symptom {
    :gap => "{lowest_parts(family)} hovered"
    :slump => "back slumped"
    :numbness => "a foot went numb"
  }
}

pub fn joined_with_and(items: [Str]) -> Text {
  match items {
    [] => ""
    [only] => only
    else => "{items[..items.size - 1].join(", ")} and {items[items.size - 1]}"
  }
}

pub fn capitalized(words: Str) -> Text {
  first = words.first_bytes(1)
  first.upper_ascii() + words[first.size..]
}
