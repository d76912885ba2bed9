// Improves the plan of a search that stopped early, by simulated annealing. It makes random moves,
// and keeps each that gains. It keeps some that lose too, though fewer as it cools. It may go over
// a limit for a fine, so that one machine can get louder before another gets quieter.
import random { Rng }
import ./crews
import ./night { Night }
import ./plan { Choice }
import ./sound { whole }

const moves_per_option = 2000

// The loss that's often accepted at first and at last, as a share of a typical machine's tonnes.
const first_heat = 0.05
const last_heat = 0.002

// At these rates, the fine settles where a limit is broken after about a fifth of the moves.
const fine_rise = 1.0002
const fine_fall = 0.9992

// One thing that a machine can do. Each face has a number, and a parked machine has none.
data Option { choice: Choice, face: Size?, tonnes: Int, shares: List<Int> }

// What one machine can do, with parking last. `leader` is that of its crew, and only a digger has
// `trucks`.
data MachineOptions { options: List<Option>, leader: Size, trucks: List<Size>, trucks_needed: Int }

// One machine's change from one of its options to another.
data Change { machine: Size, from: Size, to: Size }

// A move's changes, in order, and the tonnes that they gain.
data Move { changes: List<Change> = [], gain: Int = 0 }

// A plan that may break limits. `loads` is the share of each that's used, and `excess` is the total
// by which they're broken.
data Draft { picks: List<Size>, tonnes: Int, loads: List<Int>, excess: Int = 0 }

// Given a valid plan, returns that or a valid one that produces more.
pub fn improve(night: Night, start: [Choice], max_moves: Int) -> List<Choice> {
  machines = options_by_machine(night)
  all_tonnes = F64(machines.sum(machine => machine.options.map(each => each.tonnes).max() else 0))
  move_count = min(moves_per_option * machines.sum(machine => machine.options.size), max_moves)
  if all_tonnes == 0.0 { return copy start }

  var rng = random.new(0), draft = Draft.new(night, machines, start)
  var best = copy start, most = draft.tonnes
  var heat = first_heat * all_tonnes / F64(machines.size), fine = all_tonnes / F64(whole)
  cooling = (last_heat / first_heat).pow(1.0 / F64(move_count))
  var move = Move {}, scratch = copy draft.loads
  for _ in 0..move_count {
    move.changes.clear()
    move.gain = 0
    for _ in 0..1 + rng.below(2) { draft.change_at_random(machines, edit rng, edit move) }

    slack = -heat * (1.0 - rng.float()).ln()
    draft.keep_or_undo(machines, move, fine, slack, edit scratch)
    if draft.excess == 0 and draft.tonnes > most {
      most = draft.tonnes
      best = List.filled_by(machines.size, at => machines[at].options[draft.picks[at]].choice)
    }

    heat *= cooling

    // The fine stays between a tonne for a whole limit and all the tonnes for one share of it.
    fine *= if draft.excess > 0 { fine_rise } else { fine_fall }
    fine = fine.clamp(1.0 / F64(whole), all_tonnes)
  }

  // A digger that lacks trucks was counted as producing nothing, so this parks it too.
  plan.park_spares(night, edit best)
  best
}

fn options_by_machine(night: Night) -> List<MachineOptions> {
  var faces = Map<Text, Size>(), machines = List<MachineOptions>()
  for at, machine in night.machines {
    var options = List<Option>()
    for position, mode in machine.modes {
      face = faces.get_or_insert(mode.face, faces.size)
      shares = crews.shares_of(night, mode)
      options.push(Option { choice: :running(position), face, tonnes: mode.tonnes, shares })
    }

    if not machine.must_run() {
      silence = List.filled(night.homes.size, 0)
      options.push(Option { choice: :parked, face: none, tonnes: 0, shares: silence })
    }

    leader = if machine.role is :truck(digger) { digger } else { at }
    trucks_needed = if machine.role is :digger(needed) { needed } else { 0 }
    machines.push(MachineOptions { options, leader, trucks: night.trucks_of(at), trucks_needed })
  }

  machines
}

fn Draft.new(night: Night, machines: [MachineOptions], choices: [Choice]) -> Draft {
  var picks = List<Size>(), loads = List.filled(night.homes.size, 0)
  for at, machine in machines {
    pick = machine.options.find_where(each => each.choice == choices[at]) else panic("it's valid")
    picks.push(pick)
    for home, share in machine.options[pick].shares { loads[home] += share }
  }

  Draft { picks, tonnes: plan.production(night, choices), loads }
}

// Changes one machine. If that takes a digger to another face, or parks it, its trucks follow. They
// take much the same place in their lists of modes, which tends to be the same road and speed.
fn Draft.change_at_random(edit self, machines: [MachineOptions], edit rng: Rng, edit move: Move) {
  at = rng.below(machines.size)
  machine = machines[at]
  from = @picks[at]
  to = rng.below(machine.options.size)
  move.gain -= @output_of(machines, machine.leader)
  @change(at, to, edit move)

  face = machine.options[to].face
  if face != machine.options[from].face {
    percent = rng.below(100)
    for truck in machine.trucks {
      @change(truck, machines[truck].option_at(face, percent), edit move)
    }
  }

  move.gain += @output_of(machines, machine.leader)
}

fn Draft.change(edit self, machine: Size, to: Size, edit move: Move) {
  move.changes.push(Change { machine, from: replace(edit @picks[machine], to), to })
}

// Returns the option that's this far through a truck's options at the face, or else parks it.
fn MachineOptions.option_at(self, face: Size?, percent: Int) -> Size {
  var skips = @options.count(option => option.face == face) * percent / 100
  for at, option in @options {
    if option.face != face { continue }
    if skips == 0 { return at }
    skips -= 1
  }

  @options.size - 1
}

// So far the move has only changed the picks. It's undone if it loses more than `slack` tonnes,
// with the fine counted.
fn Draft.keep_or_undo(
  edit self,
  machines: [MachineOptions],
  move: Move,
  fine: F64,
  slack: F64,
  edit scratch: List<Int>,
) {
  // Noise is the slow part, so it isn't added up for a move that would lose even with no fine.
  affordable = F64(move.gain) + fine * F64(@excess) + slack
  if affordable >= 0.0 {
    scratch.copy_from(@loads)
    for change in move.changes {
      options = machines[change.machine].options
      shift(edit scratch, options[change.from].shares, options[change.to].shares)
    }

    excess = excess_of(scratch)
    if fine * F64(excess) <= affordable {
      swap(edit @loads, edit scratch)
      @excess = excess
      @tonnes += move.gain
      return
    }
  }

  for change in reverse move.changes { @picks[change.machine] = change.from }
}

fn Draft.output_of(self, machines: [MachineOptions], leader: Size) -> Int {
  machine = machines[leader]
  own = machine.options[@picks[leader]]
  if machine.trucks_needed == 0 { return own.tonnes }

  var serving = 0, hauled = 0
  for truck in machine.trucks {
    hauling = machines[truck].options[@picks[truck]]
    if hauling.face != own.face { continue }
    serving += 1
    hauled += hauling.tonnes
  }

  if serving < machine.trucks_needed { 0 } else { min(own.tonnes, hauled) }
}

simd fn shift(edit loads: [Int], from: [Int], to: [Int]) {
  require loads.size == from.size == to.size

  for home in 0..loads.size { loads[home] += to[home] - from[home] }
}

simd fn excess_of(loads: [Int]) -> Int { loads.sum(load => max(load, whole) - whole) }
