// An exercise in which the trainee has to name a fault that the page has hidden.
import random
import ./exercises { arrival_minute, fault_minute, hidden_faults }
import ./faults { Fault, Kind }
import ./places { Place }
import ./session { Session }

pub data Guess { place: Place, kind: Kind }

pub type Mystery {
  pub readonly place: Place,
  pub readonly fault: Fault,
  pub readonly wrong_guesses: List<Guess> = [],
}
  // The right answer is never held against the trainee.
  claim not @wrong_guesses.has(Guess { place: @place, kind: @fault.kind() })

pub fn Mystery.new(seed: Int) -> Mystery {
  var rng = random.new(seed)
  place = Place.all[rng.below(Place.all.size)]
  faults = hidden_faults(place)
  Mystery { place, fault: faults[rng.below(faults.size)] }
}

pub fn Mystery.session(self) -> Session {
  Session.with_fault(@place, @fault, fault_minute, arrival_minute - fault_minute)
}

// Returns whether the guess is right. The same mistake counts only once.
pub fn Mystery.judge(edit self, guess: Guess) -> Bool {
  claim result == (guess.place == @place and guess.kind == @fault.kind())
  claim result or @wrong_guesses.has(guess)

  if guess.place == @place and guess.kind == @fault.kind() { return true }
  if not @wrong_guesses.has(guess) { @wrong_guesses.push(guess) }
  false
}
