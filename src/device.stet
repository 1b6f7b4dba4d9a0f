// What the simulation knows of a device, apart from its node: its power, its connection, its resend
// timer, and what its official is keeping for it.
import ./notebook { Notebook }

// A device that crashed at random comes back by itself. One that's off waits for the script.
pub type Power = on | rebooting(until: Duration) | off

// A device that's recovering is on and connected, but has only just restarted, so it may still be
// making up for the answers that it missed or forgot.
pub table Status | label: Str {
  running        | "running"
  recovering     | "recovering from a crash"
  disconnected   | "disconnected"
  down           | "down"
}

pub data Device {
  power: Power = :on,
  is_connected: Bool = true,
  recovering_until: Duration = 0s,
  notebook: Notebook = Notebook(),
  is_timer_set: Bool = false,
}

pub fn Device.is_reachable(self) -> Bool { @power == :on and @is_connected }

pub fn Device.status(self, now: Duration) -> Status {
  claim (result == :down) == (@power is :off | :rebooting(_))
  claim (result == :disconnected) == (@power is :on and not @is_connected)
  claim (result == :running) == (@power is :on and @is_connected and now >= @recovering_until)

  if @power != :on { return :down }
  if not @is_connected { return :disconnected }
  if now < @recovering_until { :recovering } else { :running }
}
