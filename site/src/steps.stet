// The steps of a fitting. The one that's showing is in the address, so that Back goes back a step.
import icons { Icon }
import router

pub table Step | label: Str  | heading: Str                         | lead: Str {
  legs         | "Your legs" | "Sitting still doesn’t have to hurt" | "Give three measurements, and we’ll fit a seat to you from what’s on the shelf."
  shelf        | "The shelf" | "What’s on the shelf?"               | "Count all that the hall owns. Nothing that someone else holds will be suggested."
  sit          | "Try it"    | "One change at a time"               | "Give each setup a few minutes, and then say how your body rests."
  seat         | "Your seat" | "Your seat"                          | "Build it from the floor up. Heights are as they’ll be with you sitting on them."
  hall         | "The hall"  | "The hall"                           | "Choose a name to go on with that sitter’s fitting."
}

// The list of sitters has an address too, but isn't one of the numbered steps.
pub const in_order: List<Step> = [:legs, :shelf, :sit, :seat]

pub live current = Step.from_name(router.query("step") else "") else Step.legs

pub fn go_to(step: Step) {
  if step != @current { router.push("?step={step.name}") }
}

pub view StepList() {
  <nav class="screen-only" aria-label="Steps">
    for step in in_order {
      <a href="?step={step.name}" aria-current={if step == @current { "step" }}>
        <span class="count" aria-hidden="true">"{Int(step) + 1}"</span>
        {step.label}
      </a>
    }
  </nav>
}

pub view Onward(to: Step, children: view()) {
  <a class="button primary" href="?step={to.name}">children() <Icon name={icons.arrow_right}/></a>
}
