// What a mystery and a job have in common: the faults that they draw, and how long those have been
// at work when the trainee arrives.
import ./faults { Fault }
import ./places { Place }

// These are 9:00, when the floor has settled, and 10:30, when a fault has had time to show. Both
// exercises go by them, since they draw the same faults. A job's link doesn't carry them, so a
// change here would change the job behind every link that has been handed out.
pub const fault_minute = 60
pub const arrival_minute = 150

// Each is bad enough to drive the fan. The dampers and the ducts let about as much air through as
// each other, so only a test can tell them apart.
pub fn hidden_faults(place: Place) -> List<Fault> {
  [
    :stuck(25),
    :stuck(30),
    :crushed(80),
    :crushed(85),
    :heater(place.rated * 9),
    :heater(place.rated * 11),
  ]
}
