// Plays generated shifts on a station whose power comes and goes, while the equipment reports on.
import clock { FakeClock }
import system { FakeDisk }
import ./board { Board }
import ./entry { Entry }
import ./pit { advance_frozen_clock, save_map, send_line, started }
import ./report { Report }
import ./samples { pass, sample_mine }
import ./station { Station }

with Clock = FakeClock { frozen: true }, Fs, Disk, FileInfo, FileControl = FakeDisk.new()

type Tag = Int where 1 <= it <= 3
type FanNumber = Int where 0 <= it < 3
type TunnelNumber = Int where 0 <= it < 4

type Step =
  | sighting(Tag, TunnelNumber, is_by_hand: Bool)
  | exit(Tag, is_by_hand: Bool)
  | fan(FanNumber, is_running: Bool)
  | gas(TunnelNumber, is_safe: Bool)
  | inspection(TunnelNumber, is_passed: Bool)
  | quiet(seconds: u8)
  | all_running(seconds: u8)
  | power_cut(seed: u8)
  | power_on

type Steps = List<Step> where it.size <= 30

// A station that has power cuts, and its twin, which has no files and hears each report at once.
type Twins { station: Station?, twin: Board }

fn mustered(board: Board) -> Set<Text> {
  Set.of(board.muster.missing.keys() + board.muster.accounted.map(row => row.caught.tag))
}

fn Twins.wait(edit self, seconds: Int) {
  advance_frozen_clock(1s * seconds)
  @twin.tick(Clock.now())
  if edit @station is some(station) { station.update() }
}

fn Twins.report(edit self, words: Str) {
  line = "{Clock.now()} {words}"
  send_line(line)
  @twin.apply(Report.parse(line), Clock.now()) catch _ {}
}

fn Twins.enter(edit self, entry: Entry) {
  edit station = @station else return
  var is_taken = true
  @twin.enter(entry) catch _ { is_taken = false }
  if is_taken { _ = station.enter(entry) } else { expect station.enter(entry) fails _ }
}

fn Twins.play(edit self, step: Step) {
  (fans, tunnels) = (["main", "booster", "east"], ["adit", "north", "stope", "east"])
  match step {
    :sighting(tag, tunnel, true) => @enter(:sighting("{tag}", tunnels[tunnel]))
    :sighting(tag, tunnel, false) => @report("tag {tag} at {tunnels[tunnel]}")
    :exit(tag, true) => @enter(:exit("{tag}", "Luis"))
    :exit(tag, false) => @report("tag {tag} out portal")
    :fan(fan, true) => @report("fan {fans[fan]} running")
    :fan(fan, false) => @report("fan {fans[fan]} stopped")
    :gas(tunnel, is_safe) => @report("air {tunnels[tunnel]} co {if is_safe { 1 } else { 99 }}")
    :inspection(tunnel, true) => @enter(pass(@twin, tunnels[tunnel]))
    :inspection(tunnel, false) => @enter(:failed(tunnels[tunnel], "Eva"))
    :quiet(seconds) => @wait(seconds)
    :all_running(seconds) => for _ in 0..4 {
      for fan in fans { @report("fan {fan} running") }
      @wait(seconds / 4)
    }
    :power_cut(seed) => {
      @station = none
      Disk.restart(seed)
    }
    :power_on => @station = started()
  }

  @wait(1)
  if @station is some(station) {
    expect station.board.roll == @twin.roll and station.board.air == @twin.air

    // A silence is found later after a power cut, so a sighting may be too early to account for it.
    expect mustered(station.board) == mustered(@twin)
    expect @twin.muster.missing.all((tag, _) => station.board.muster.missing.has(tag))
  }
}

test "whenever the power is cut, the board comes back as if it had never stopped" (steps: Steps) {
  save_map()
  var twins = Twins { station: started(), twin: Board.new(sample_mine(), Clock.now()) }
  twins.twin.start_running()

  // Generated steps would seldom open a tunnel, so two are open to start with.
  opening: List<Step> = [
    :all_running(120),
    :all_running(4),
    :inspection(0, true),
    :inspection(3, true),
  ]
  for step in opening { twins.play(step) }
  expect twins.twin.air.workings.count(working => working.state is :open(_)) == 2

  for step in steps + [:power_cut(0), :power_on] { twins.play(step) }
}
