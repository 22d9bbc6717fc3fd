// The postures, how far each one bends each joint, and how far an injury lets a joint bend.
import json { Json }

// Postures in one family load the legs in much the same way.
pub type Family = crossed | kneeling | seated

pub table Posture | label: Str             | family: Family {
  burmese         | "Burmese"              | :crossed
  cross_legged    | "Cross-legged"         | :crossed
  astride         | "Kneeling on cushions" | :kneeling
  bench           | "Kneeling on a bench"  | :kneeling
  chair           | "On a chair"           | :seated
}

pub Posture is Json

pub table Joint | label: Str   | noun: Str {
  ankle         | "Ankle"      | "ankle"
  knee          | "Knee"       | "knee"
  hip           | "Hip"        | "hip"
  back          | "Lower back" | "lower back"
}

pub Joint is Json

// These are rough, typical angles, in degrees from standing. Where two postures come close they get
// the same number, so that pain in either one rules out both.
pub table bend(posture: Posture, joint: Joint) -> Int {
  :burmese           | :ankle => 40
  :burmese           | :knee  => 150
  :burmese           | :hip   => 115
  :burmese           | :back  => 20
  :cross_legged      | :ankle => 25
  :cross_legged      | :knee  => 150
  :cross_legged      | :hip   => 115
  :cross_legged      | :back  => 20
  :astride or :bench | :ankle => 55
  :astride or :bench | :knee  => 150
  :astride or :bench | :hip   => 65
  :astride or :bench | :back  => 5
  :chair             | :ankle => 5
  :chair             | :knee  => 90
  :chair             | :hip   => 90
  :chair             | :back  => 10
}

// How far a joint bends before its injury is felt.
pub type Onset = slight | moderate | deep
pub Onset is Json

pub data Injury is Json { joint: Joint, onset: Onset }

// The bend at which the injury is felt. No posture may go this far.
pub fn Injury.limit(self) -> Int { limit_of(@joint, @onset) }

table limit_of(joint: Joint, onset: Onset) -> Int {
  :ankle | :slight   => 5
  :ankle | :moderate => 20
  :ankle | :deep     => 40
  :knee  | :slight   => 90
  :knee  | :moderate => 95
  :knee  | :deep     => 140
  :hip   | :slight   => 60
  :hip   | :moderate => 90
  :hip   | :deep     => 110
  :back  | :slight   => 5
  :back  | :moderate => 10
  :back  | :deep     => 20
}

// No injury is too mild to count: each one rules out the postures that are hardest on its joint.
claim every joint: Joint {
  every onset: Onset {
    any posture: Posture { bend(posture, joint) >= limit_of(joint, onset) }
  }
}

// One that's felt at the slightest bend rules out sitting altogether.
claim every joint: Joint {
  every posture: Posture { bend(posture, joint) >= limit_of(joint, :slight) }
}

// An injury that's felt sooner never allows more.
claim every joint: Joint {
  limit_of(joint, :slight) < limit_of(joint, :moderate) < limit_of(joint, :deep)
}
