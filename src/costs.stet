// What both searches share: what a choice of times costs, and which beats a cue may try.
import ./music { Beat, Landing, Music }
import ./schedule { Slot }
import ./workout { Interval }

// Costs compare field by field, so one more sprint on a phrase outweighs everything below it.
pub data Cost {
  missed_sprints: Int = 0,
  missed_phrases: Int = 0,
  missed_beats: Int = 0,
  strain: Int = 0,
}

pub Cost is Ordered

pub fn Cost.subtract(edit self, other: Cost) {
  @missed_sprints -= other.missed_sprints
  @missed_phrases -= other.missed_phrases
  @missed_beats -= other.missed_beats
  @strain -= other.strain
}

pub fn Cost.with_cue(self, cued: Interval, landing: Landing) -> Cost {
  var cost = self
  if landing != :phrase {
    cost.missed_phrases += 1
    if cued.kind == :sprint { cost.missed_sprints += 1 }
    if landing == :off_beat { cost.missed_beats += 1 }
  }

  cost
}

// These bound the choices for each cue, however large the allowed shift is. With the default shift,
// every beat is tried up to 180 bpm, if a phrase has at least four.
const phrases_tried = 16
const beats_tried = 64

// Returns the phrase starts and then the other beats, each with the nearest first.
pub fn nearby_beats(music: Music, planned: Int, shift: Int) -> List<Beat> {
  var beats = music.beats_between(planned - shift, planned + shift)
  beats.sort_by_int(beat => (beat.time - planned).abs())
  phrases = beats.filter(beat => beat.landing == :phrase)
  others = beats.filter(beat => beat.landing != :phrase)
  phrases.first_items(phrases_tried) + others.first_items(beats_tried)
}

// No route pays less than this for the slot's cue, since it's the best place with no other rule.
pub fn least_cost(slot: Slot, music: Music, shift: Int) -> Cost {
  planned = slot.start.planned
  best = nearby_beats(music, planned, shift).first() else Beat { time: planned, landing: :off_beat }
  Cost { strain: (best.time - planned).pow(2) }.with_cue(slot.interval, best.landing)
}
