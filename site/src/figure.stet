// A simple figure of the sitter. It starts from three measurements, and is then corrected until it
// has the same troubles as the sitter said they had.
import json { Json }
import ./postures { Family, Posture }
import ./trials { Heights, Symptom, Trial }

pub type Thigh = Int where 300 <= it <= 580
pub type Shin = Int where 360 <= it <= 640
pub type KneeLift = Int where 0 <= it <= 340

// `knee_lift` is the space under the knees when sitting cross-legged on the bare floor.
pub data Body is Json { thigh: Thigh = 430, shin: Shin = 490, knee_lift: KneeLift = 140 }

// How far the hip joint is above whatever it sits on.
pub fn Body.hip_radius(self) -> Int { @thigh / 5 }
pub fn Body.knee_radius(self) -> Int { @thigh / 8 }

// Knees that are above the hips bend both joints further than a chair usually does, by this many
// degrees. A straight line stands in for the arcsine, and errs on the high side up to 60 degrees.
pub fn Body.extra_bend_on_chair(self, heights: Heights) -> Int {
  rise = @shin + heights.support - heights.seat - @hip_radius()
  max(0, rise) * 70 / @thigh
}

// A trouble that's been noticed is taken to be at least this far from being mended.
const least_trouble = 20

// What's learned in one posture carries over to the others in its family.
pub type Figure { pub readonly body: Body, corrections: Map<(Family, Symptom), Int> = Map() }

// Where answers disagree, the later one wins, since bodies loosen and tire.
pub fn fit(body: Body, trials: [Trial]) -> Figure {
  claim result.body == body
  claim if trials.last() is some(latest) { agrees(result, latest) }

  var figure = Figure { body }
  for trial in trials { figure.learn(trial) }
  figure
}

pub spec fn agrees(figure: Figure, trial: Trial) -> Bool {
  every symptom: Symptom {
    if trial.answers.about(symptom) is some(is_felt) {
      is_felt == (figure.trouble(symptom, trial.setup.posture, trial.heights) > 0)
    }
  }
}

pub fn Figure.learn(edit self, trial: Trial) {
  claim agrees(self, trial) and @body == old @body

  // The gap comes first, because the height of the knees decides how the back stands.
  @correct(:gap, trial)
  @correct(:slump, trial)
  @correct(:numbness, trial)
}

// Makes the smallest correction that brings the figure into line with one answer.
fn Figure.correct(edit self, symptom: Symptom, trial: Trial) {
  is_felt = trial.answers.about(symptom) else return
  posture = trial.setup.posture
  expected = @trouble(symptom, posture, trial.heights)
  actual = if is_felt { max(expected, least_trouble) } else { min(expected, 0) }
  @corrections[(posture.family, symptom)] = @correction(posture, symptom) + actual - expected
}

fn Figure.correction(self, posture: Posture, symptom: Symptom) -> Int {
  @corrections.get((posture.family, symptom)) else 0
}

// Roughly how many millimeters the props are from mending a symptom. At zero or less it isn't felt.
pub fn Figure.trouble(self, symptom: Symptom, posture: Posture, heights: Heights) -> Int {
  match symptom {
    :gap => @lift(posture, heights.seat) - heights.support
    :slump => @drop_needed(posture) - @drop(posture, heights)
    :numbness => @pressure(posture, heights) + @correction(posture, :numbness)
  }
}

pub fn Figure.symptoms(self, posture: Posture, heights: Heights) -> List<Symptom> {
  Symptom.all.filter(symptom => @trouble(symptom, posture, heights) > 0)
}

// How far off the floor the knees would hang with nothing under them. When kneeling it's the
// ankles, and on a chair it's the feet, once the seat's edge has caught the thighs.
pub fn Figure.lift(self, posture: Posture, seat: Int) -> Int {
  usual = match posture {
    :burmese => @body.knee_lift - 50 - seat * 7 / 10
    :cross_legged => @body.knee_lift - seat * 7 / 10
    :astride | :bench => -10
    :chair => @hip_height(seat) - @body.thigh / 6 - @body.shin
  }

  usual + @correction(posture, :gap)
}

pub fn Figure.hip_height(self, seat: Int) -> Int { seat + @body.hip_radius() }

pub fn Figure.knee_height(self, posture: Posture, heights: Heights) -> Int {
  raised = max(@lift(posture, heights.seat), heights.support)
  match posture.family {
    :crossed => @body.knee_radius() + raised
    :kneeling => @body.knee_radius()
    :seated => @body.shin + raised
  }
}

// How far the knees are below the hips. Thighs that slope down tip the pelvis forward, and that's
// what lets the back stand without effort.
pub fn Figure.drop(self, posture: Posture, heights: Heights) -> Int {
  @hip_height(heights.seat) - @knee_height(posture, heights)
}

fn Figure.drop_needed(self, posture: Posture) -> Int {
  usual = match posture.family {
    :crossed => @body.thigh * 3 / 10
    :kneeling => @body.thigh * 2 / 5
    :seated => @body.thigh / 40
  }

  usual + @correction(posture, :slump)
}

// On the floor, a low seat pinches the folded leg. On a chair, a high one presses under the thighs.
fn Figure.pressure(self, posture: Posture, heights: Heights) -> Int {
  room_for_heels = (@body.thigh + @body.shin) / 6
  match posture {
    :burmese => @body.thigh / 4 - heights.seat - heights.support / 2
    :cross_legged => @body.thigh / 4 + 20 - heights.seat - heights.support / 2
    :astride => room_for_heels + 10 - heights.seat - heights.support
    :bench => room_for_heels - heights.seat - heights.support
    :chair => @hip_height(heights.seat) - @body.thigh / 6 - @body.shin - heights.support
  }
}

// These are never too high or too low, whatever the sitter's build and whatever they've answered.
pub spec fn suits_anyone(posture: Posture, heights: Heights) -> Bool {
  posture == :chair or 135 <= heights.seat <= 185
}

// A floor seat that's too high tips the sitter off it, and one too low for kneeling is the heels.
pub fn Figure.can_take(self, posture: Posture, heights: Heights) -> Bool {
  claim if suits_anyone(posture, heights) { result }

  tenths = @drop(posture, heights) * 10
  match posture.family {
    :crossed => tenths <= @body.thigh * 7
    :kneeling => @body.thigh * 3 <= tenths <= @body.thigh * 7
    :seated => true
  }
}
