// Works out which way water is pushed, by treating the pipework as an electric circuit. Every link
// is the same resistor, a running pump is a battery, a one-way link is a diode, and a pool is the
// ground. That's enough to tell a live pipe from a dead leg, though not to give real flow rates.
//
// Nothing here is proved. It only proposes links, and flow.stet decides which of them count.
import ./lineup { Lineup }
import ./plant { Link, Plant, Port, forward }

// A drain is far below anything that pumps could suck against, so water that can reach one does.
// It's also narrow, so that it doesn't reverse the circulation.
const drain_head = -1000.0
const drain_conductance = 1e-6

// A one-way link that's held shut seeps a little, so that the pipes behind it have a pressure.
const seepage = 1e-12

// Any smaller push is rounding error or seepage.
const least_push = 1e-7

// `from` and `to` are positions in the circuit's ports.
data Branch { from: Int, to: Int, boost: F64, is_one_way: Bool, is_shut: Bool = false }
data Circuit { ports: List<Port> = [], branches: List<Branch> = [] }

// What flows into one port equals what flows out: its head times all of its conductances is its
// `supply`, plus each other port's head times the conductance to that port.
data Balance { to_ports: List<F64>, to_ground: F64 = 0.0, supply: F64 = 0.0 }

// The open links along which water is pushed.
pub fn pushed_links(plant: Plant, lineup: Lineup, open: [Link]) -> List<Link> {
  var circuit = circuit_of(plant, lineup, open)
  heads = circuit.settle(plant)
  var pushed = List<Link>()
  for branch in circuit.branches {
    link = Link { from: circuit.ports[branch.from], to: circuit.ports[branch.to] }
    if branch.is_shut or branch.push(heads).abs() < least_push { continue }
    pushed.push(if branch.push(heads) > 0.0 { link } else { link.reversed() })
  }

  pushed
}

fn circuit_of(plant: Plant, lineup: Lineup, open: [Link]) -> Circuit {
  var circuit = Circuit {}
  for index, link in open {
    way_back = open.find(link.reversed())
    if way_back is some(earlier) and earlier < index { continue }

    id = link.from.part
    is_pumped = link == forward(id) and plant.is_a(id, :pump) and lineup.has(id)
    from = circuit.position_of(plant, link.from)
    to = circuit.position_of(plant, link.to)
    boost = if is_pumped { 1.0 } else { 0.0 }
    circuit.branches.push(Branch { from, to, boost, is_one_way: way_back is none })
  }

  circuit
}

// A pool is open water, so each pipe has a mouth of its own there. If two shared one, the pressure
// in one circuit would drive water round the other.
fn Circuit.position_of(edit self, plant: Plant, port: Port) -> Int {
  if not plant.is_a(port.part, :pool) and @ports.find(port) is some(position) { return position }
  @ports.push(port)
  @ports.size - 1
}

fn Branch.push(self, heads: [F64]) -> F64 { heads[@from] - heads[@to] + @boost }

fn Branch.wants_to_flip(self, heads: [F64]) -> Bool {
  @is_one_way and if @is_shut { @push(heads) > least_push } else { @push(heads) < -least_push }
}

// Shuts or opens one-way links until each agrees with its pressures, and returns the heads. Always
// flipping the first that's wrong is Murty's rule, which ends. The limit is there for rounding.
fn Circuit.settle(edit self, plant: Plant) -> List<F64> {
  var heads = solve(@balances(plant))
  for _ in 0..4 * @branches.size {
    wrong = @branches.find_where(branch => branch.wants_to_flip(heads)) else break
    @branches[wrong].is_shut = not @branches[wrong].is_shut
    heads = solve(@balances(plant))
  }

  heads
}

fn Circuit.balances(self, plant: Plant) -> List<Balance> {
  var balances = @ports.map(_ => Balance { to_ports: List.filled(@ports.size, 0.0) })
  for i, port in @ports {
    if plant.is_a(port.part, :pool) { balances[i].to_ground = 1.0 }
    if plant.is_a(port.part, :drain) {
      balances[i].to_ground = drain_conductance
      balances[i].supply = drain_conductance * drain_head
    }
  }

  for branch in @branches {
    conductance = if branch.is_shut { seepage } else { 1.0 }
    balances[branch.from].to_ports[branch.to] += conductance
    balances[branch.to].to_ports[branch.from] += conductance
    balances[branch.from].supply -= conductance * branch.boost
    balances[branch.to].supply += conductance * branch.boost
  }

  balances
}

// Gaussian elimination, in which each port in turn is replaced by direct links among its later
// neighbors. Conductances are never subtracted, so the tiny ones aren't lost to rounding.
fn solve(take balances: List<Balance>) -> List<F64> {
  count = balances.size
  for i in 0..count {
    gone = balances[i].outlook(i)
    for at, (j, conductance) in gone.neighbors {
      balances[j].absorb(gone, at + 1, conductance / gone.total)
    }
  }

  var heads = List.filled(count, 0.0)
  for i, balance in reverse balances {
    // Pipework that's sealed off has no pressure of its own, so its last port is left at zero.
    total = balance.total_after(i)
    if total == 0.0 { continue }

    var inflow = balance.supply
    for j in i + 1..count { inflow += balance.to_ports[j] * heads[j] }
    heads[i] = inflow / total
  }

  heads
}

fn Balance.total_after(self, position: Int) -> F64 { @to_ground + @to_ports[position + 1..].sum() }

// A port's balance, with just the later ports that it's linked to.
data Outlook { neighbors: List<(Int, F64)>, total: F64, to_ground: F64, supply: F64 }

fn Balance.outlook(self, position: Int) -> Outlook {
  var neighbors = List<(Int, F64)>()
  for j in position + 1..@to_ports.size {
    if @to_ports[j] > 0.0 { neighbors.push((j, @to_ports[j])) }
  }

  Outlook { neighbors, total: @total_after(position), to_ground: @to_ground, supply: @supply }
}

// The neighbors before `first` come before this port too, so its links to them are never read.
fn Balance.absorb(edit self, other: Outlook, first: Int, share: F64) {
  for (i, conductance) in other.neighbors[first..] { @to_ports[i] += share * conductance }
  @to_ground += share * other.to_ground
  @supply += share * other.supply
}
