// Plays a script on a cluster, in simulated time. This decides only when things happen. What a node
// does about them is in node.stet, and nothing here can reach a node except through the Cluster.
import ./announcer { Announcer }
import ./blame { Holdup }
import ./cluster { Cluster, PacketId }
import ./device { Device, Power }
import ./double_tap
import ./faults { Faults }
import ./node { Message }
import ./report { Content, NodeId, Report }
import ./script { Cue, Script }

const resend_interval = 500ms

// For this long after a restart, a missing answer is put down to the crash and not to the network.
const recovery_time = 2s

// Why an official can't file something yet.
pub type KeptBecause = device_is_down | original_is_missing

pub type Happening =
  | filed(Report)
  | kept(Content, KeptBecause)
  | ignored(Text)
  | released(position: Size, Report)
  | waiting(Holdup)
  | crashed
  | restarted
  | disconnected
  | reconnected
  | sent(Message, copies: Size)
  | received(Message)
  | missed(Message)

pub data Entry { at: Duration, device: NodeId, happening: Happening }

// A cue is boxed to keep events small, since the agenda can hold millions of arrivals.
type Event =
  | cue(Box<Cue>)
  | double_tap(NodeId, Text)
  | arrival(PacketId)
  | timer(NodeId)
  | reboot(NodeId)

// Events at the same time happen in the order that they were scheduled.
data Scheduled { at: Duration, serial: Int, event: Event }

fn is_sooner(a: Scheduled, b: Scheduled) -> Bool { (a.at, a.serial) < (b.at, b.serial) }

pub type Simulation {
  pub readonly cluster: Cluster,
  pub readonly devices: List<Device>,
  pub readonly now: Duration = 0s,
  announcers: List<Announcer>,  // One for each device.
  deadline: Duration,
  faults: Faults,
  agenda: Heap<Scheduled> = Heap(),
  scheduled_count: Int = 0,
  entries: List<Entry> = [],
}
  claim @devices.size == @cluster.nodes.size

  // The cluster's own claims would let a run swap it for a new or an earlier one, losing releases.
  claim every method {
    @cluster.nodes.size == old @cluster.nodes.size and every id in 0..@cluster.nodes.size {
      (old @cluster).log(id).is_prefix_of(@cluster.log(id))
    }
  }

// A node would wait forever for a silent peer, so the run is cut off `overtime` after its last cue.
pub fn Simulation.new(
  script: Script,
  take faults: Faults,
  overtime: Duration,
  double_tap_window: Duration? = none,
) -> Simulation {
  claim result.devices.size == script.names.size

  var simulation = Simulation {
    cluster: Cluster(script.names.size),
    devices: List.filled(script.names.size, Device {}),
    announcers: List.filled(script.names.size, Announcer()),
    deadline: (script.cues.last()?.at else 0s) + overtime,
    faults,
  }

  ignored = double_tap_window.map(window => double_tap.find(script.cues, window)) else Set()
  for index, cue in script.cues {
    event: Event = match cue.action {
      :make(:original(_, text)) if ignored.has(index) => :double_tap(cue.device, text)
      else => :cue(Box.of(cue))
    }

    simulation.schedule(cue.at, event)
  }

  simulation
}

// Plays the next event, and returns what happened in it. Returns none once the run is over.
pub fn Simulation.step(edit self) -> List<Entry>? {
  next = try @agenda.pop(is_sooner)

  // The script may have crashed or restarted the device since its reboot was planned.
  if next.event is :reboot(id) and @devices[id].power != :rebooting(next.at) { return [] }

  if next.at >= @deadline {
    @now = @deadline
    return none
  }

  @now = next.at
  match next.event {
    :cue(cue) => @play(cue)
    :double_tap(id, text) => @add_entry(id, :ignored(text))
    :arrival(packet) => @arrive(packet)
    :timer(id) => @ring_timer(id)
    :reboot(id) => @restart(id)
  }

  replace(edit @entries, [])
}

// Returns true if every device has released every report that was made and wasn't ignored.
pub fn Simulation.is_complete(self) -> Bool {
  claim result == every id, device in @devices {
    device.notebook.notes.size == 0 and @cluster.has_released_everything(id)
  }

  for id, device in @devices {
    if not @cluster.is_caught_up(id) or not device.notebook.notes.is_empty() { return false }
  }

  true
}

fn Simulation.play(edit self, cue: Cue) {
  id = cue.device
  match cue.action {
    :make(content) => @file_or_keep(id, content)
    :crash => @crash(id, :off)
    :restart => {
      @crash(id, :off)
      @restart(id)
    }
    :disconnect => {
      @devices[id].is_connected = false
      @add_entry(id, :disconnected)
    }
    :reconnect => {
      @devices[id].is_connected = true
      @add_entry(id, :reconnected)
    }
  }
}

fn Simulation.file_or_keep(edit self, id: NodeId, content: Content) {
  is_on = @devices[id].power == :on
  can_file = @cluster.can_file(id, content)
  if is_on and can_file {
    @file(id, content)
  } else {
    @devices[id].notebook.keep(content, lacks: if can_file { none } else { content.target() })
    @add_entry(id, :kept(content, if is_on { :original_is_missing } else { :device_is_down }))
  }
}

fn Simulation.file(edit self, id: NodeId, content: Content) {
  report = @cluster.file(id, content)
  @devices[id].notebook.unblock_corrections_of(report)
  @add_entry(id, :filed(report))
  @run_node(id)
}

fn Simulation.file_from_notebook(edit self, id: NodeId) {
  while @devices[id].notebook.take_next() is some(content) { @file(id, content) }
}

fn Simulation.arrive(edit self, packet: PacketId) {
  message = @cluster.in_flight.get(packet) else panic("each packet arrives once")
  id = message.to
  if not @devices[id].is_reachable() {
    @add_entry(id, :missed(message))
    @cluster.lose(packet)
    return
  }

  @add_entry(id, :received(message))
  for report in @cluster.deliver(packet) { @devices[id].notebook.unblock_corrections_of(report) }

  // A random crash strikes at an awkward moment: the message is saved, but not yet answered.
  if @faults.crash_downtime() is some(downtime) {
    @crash(id, :rebooting(@now + downtime))
    @schedule(@now + downtime, :reboot(id))
  } else {
    @run_node(id)
    @file_from_notebook(id)
  }
}

fn Simulation.ring_timer(edit self, id: NodeId) {
  @devices[id].is_timer_set = false
  if @devices[id].power != :on { return }
  @cluster.resend(id)
  @run_node(id)
  holdup = blame.holdup_of(self, id) else return
  if @announcers[id].should_announce(holdup) { @add_entry(id, :waiting(holdup)) }
}

fn Simulation.crash(edit self, id: NodeId, power: Power) {
  if @devices[id].power == :on {
    @cluster.crash(id)
    @add_entry(id, :crashed)
  }

  @devices[id].power = power
}

fn Simulation.restart(edit self, id: NodeId) {
  @devices[id].power = :on
  @devices[id].recovering_until = @now + recovery_time
  @add_entry(id, :restarted)
  @cluster.resend(id)
  @run_node(id)
  @file_from_notebook(id)
}

// Lets a node release and send all that it can, and keeps its timer going while a report waits.
fn Simulation.run_node(edit self, id: NodeId) {
  while @cluster.release_next(id) is some(report) {
    @add_entry(id, :released(@cluster.nodes[id].journal.log.size, report))
  }

  while @cluster.send_next(id) is some(packet) { @transmit(id, packet) }
  if not @devices[id].is_timer_set and @cluster.nodes[id].journal.next_in_line() is not none {
    @devices[id].is_timer_set = true
    @schedule(@now + resend_interval, :timer(id))
  }
}

fn Simulation.transmit(edit self, sender: NodeId, packet: PacketId) {
  delays: List<Duration> = if @devices[sender].is_connected { @faults.message_delays() } else { [] }
  message = @cluster.in_flight.get(packet) else panic("the packet was just sent")
  @add_entry(sender, :sent(message, delays.size))
  if delays.is_empty() { @cluster.lose(packet) }
  for index, delay in delays {
    arriving = if index == 0 { packet } else { @cluster.repeat(packet) }
    @schedule(@now + delay, :arrival(arriving))
  }
}

fn Simulation.schedule(edit self, at: Duration, take event: Event) {
  @scheduled_count += 1
  @agenda.push(Scheduled { at, serial: @scheduled_count, event }, is_sooner)
}

fn Simulation.add_entry(edit self, device: NodeId, take happening: Happening) {
  @entries.push(Entry { at: @now, device, happening })
}
