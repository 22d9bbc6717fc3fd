// A trial is one sitting on one setup, and what the sitter said about it.
import json { Json }
import ./postures { Joint }
import ./props { Shelf }
import ./setups { Setup }

// A gap is knees that don't reach the floor. When kneeling it's the ankles, and on a chair the
// feet.
pub type Symptom = gap | slump | numbness

pub type Pain = painless | ache | sharp
pub Pain is Json

// A question may be left open by someone who has had to get up. `places` says where it hurt, and is
// empty if the pain was only somewhere else.
pub data Answers is Json {
  has_gap: Bool? = none,
  slumps: Bool? = none,
  is_numb: Bool? = none,
  pain: Pain = :painless,
  places: List<Joint> = [],
  hurts_elsewhere: Bool = false,
}

// Ticking or unticking one joint leaves every other answer as it was.
pub fn Answers.set_place(edit self, joint: Joint, hurts: Bool) {
  claim @places.has(joint) == hurts
  claim every other: Joint {
    other == joint or @places.has(other) == (old @places).has(other)
  }

  claim identical(self, Answers { ..old self, places: @places })

  @places.retain(other => other != joint)
  if hurts { @places.push(joint) }
}

// An ache that turns out to be sharp is still in the same places.
pub fn Answers.set_pain(edit self, pain: Pain) {
  claim identical(self, Answers {
    ..old self,
    pain,
    places: @places,
    hurts_elsewhere: @hurts_elsewhere,
  })

  claim @hurts_elsewhere == (pain != :painless and old @hurts_elsewhere)
  claim if pain == :painless { @places.is_empty() } else { @places == old @places }

  @pain = pain
  if pain == :painless {
    @places = []
    @hurts_elsewhere = false
  }
}

pub fn Answers.about(self, symptom: Symptom) -> Bool? {
  match symptom {
    :gap => @has_gap
    :slump => @slumps
    :numbness => @is_numb
  }
}

pub fn Answers.symptoms(self) -> List<Symptom> {
  claim result.size == Int(@has_gap == true) + Int(@slumps == true) + Int(@is_numb == true)

  Symptom.all.filter(symptom => @about(symptom) == some(true))
}

pub fn Answers.is_comfortable(self) -> Bool {
  // A question that was left open never counts as a good answer.
  claim result
    == (@pain == :painless and @has_gap == false and @slumps == false and @is_numb == false)

  @pain == :painless and Symptom.all.all(symptom => @about(symptom) == some(false))
}

pub type Height = Int where 0 <= it <= 10_000

// How high a setup's seat and support stand under a sitter.
pub data Heights is Json { seat: Height, support: Height }

// The same two heights in the words that the claims use, where no stack is too high to add up.
pub spec fn seat_height(setup: Setup, shelf: Shelf) -> Int {
  setup.seat.sum(prop => shelf.stock(prop).settled())
}

pub spec fn support_height(setup: Setup, shelf: Shelf) -> Int {
  if setup.support is some(prop) { shelf.stock(prop).settled() } else { 0 }
}

pub fn heights(setup: Setup, shelf: Shelf) -> Heights {
  // A support is one layer high, even where there's one for each knee.
  claim result.seat == shelf.height_of(setup.seat)
  claim result.support == if setup.support is some(prop) { shelf.height_of([prop]) } else { 0 }
  claim result.seat == seat_height(setup, shelf) and result.support == support_height(setup, shelf)

  support = if setup.support is some(prop) { shelf.stock(prop).settled() } else { 0 }
  Heights { seat: shelf.height_of(setup.seat), support }
}

// The heights are kept as they were that day, since the shelf may be changed later.
pub data Trial is Json { setup: Setup, heights: Heights, answers: Answers }

// Answers that have yet to be sent, with the shelf as it was when they were given.
pub data Draft is Json { setup: Setup, shelf: Shelf, answers: Answers = Answers {} }

pub fn Draft.trial(self) -> Trial {
  Trial { setup: @setup, heights: heights(@setup, @shelf), answers: @answers }
}
