// The heading over a room's fault controls. It takes the focus when one of them goes, as Repair
// does, since a second press on a heading can't do any harm.

pub fn focus() { Window.focus("fault-heading") }

// Space would otherwise scroll the panel out of sight.
pub view FaultHeading(children: view()) {
  <h3 id="fault-heading" tabindex="-1" on.keydown.space={event.prevent_default()}>children()</h3>
}
