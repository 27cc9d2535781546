// What the trainee is doing, and so what they may see and change.
import ./controller { Lowest }
import ./faults { Fault }
import ./mystery { Mystery }
import ./places { Place }
import ./reports { Report }
import ./service { Action, ServiceCall }
import ./session { Session }

pub type Activity = free_play(Session) | mystery(Mystery, Session) | service_call(ServiceCall)

pub fn Activity.session(self) -> read Session {
  match self {
    :free_play(session) | :mystery(_, session) => session
    :service_call(call) => call.session
  }
}

pub fn Activity.report(self) -> Report? {
  if self is :service_call(call) and call.is_over { Report(call) } else { none }
}

pub fn Activity.hides_faults(self) -> Bool { self is not :free_play(_) }

// During a call it's up to the trainee to read a test's plot.
pub fn Activity.shows_findings(self) -> Bool { self is not :service_call(_) }

pub fn Activity.can_set_lowest(self) -> Bool { self is not :service_call(_) }

pub fn Activity.run(edit self, minutes: Size) {
  match edit self {
    :free_play(session) | :mystery(_, session) => session.run(minutes)
    :service_call(call) => call.run(minutes)
  }
}

pub fn Activity.act(edit self, action: Action) {
  match edit self {
    :free_play(session) | :mystery(_, session) => match action {
      :test(test, place) => session.start_test(test, place)
      :exclude(place, is_excluded) => session.set_excluded(place, is_excluded)
      :ignore(count) => session.set_ignored(count)

      // Only a call has repairs that take time. In free play, `set_fault` takes a fault away.
      :repair(_, _) => {}
    }
    :service_call(call) => call.act(action)
  }
}

pub fn Activity.set_fault(edit self, place: Place, fault: Fault?) {
  if edit self is :free_play(session) { session.set_fault(place, fault) }
}

pub fn Activity.set_lowest(edit self, lowest: Lowest) {
  if edit self is :free_play(session) | :mystery(_, session) { session.set_lowest(lowest) }
}
