// A plain model of handovers, on four machines and three exclusive disks. It uses none of the
// program's code.
import ./samples { data_disk, disk_named, exclusive, lan, machine, stack_file }

pub type Seat = Int where 0 <= it < 4

// It only has those of its `peers` that come before it. `has_shared` is for a disk that isn't
// exclusive.
data Rig { is_absent: [Bool; 2], image: Bool, size: Bool, has_shared: Bool, peers: [[Bool; 2]; 4] }

// A disk may have had several holders, from before it was exclusive.
pub data Move {
  before: [Rig; 4],
  after: [Rig; 4],
  keeps_fixed_parts: [Bool; 4],
  holders: [(Seat, Seat?); 3],
  owners: [Seat?; 3],
  is_reversed: Bool,
}

fn is_rare(bits: [Bool; 2]) -> Bool { bits[0] and bits[1] }

const seats = [0, 1, 2, 3]
const disks = [0, 1, 2]

fn file_of(rigs: [Rig], is_reversed: Bool, has: fn(Int, Int) -> Bool) -> Text {
  present = seats.filter(seat => not is_rare(rigs[seat].is_absent))
  var entries = disks.map(disk => exclusive(disk_named("d{disk}")))
  for seat in if is_reversed { present.reversed() } else { copy present } {
    rig = rigs[seat]
    var names = disks.filter(disk => has(seat, disk)).map(disk => "d{disk}")
    if rig.has_shared { names.push("data") }
    peers = present.filter(peer => peer < seat and is_rare(rig.peers[peer])).map(peer => "m{peer}")
    entry =
      machine("m{seat}", names.map(name => name[..]), "{rig.size}", peers.map(name => name[..]))
    entries.push(entry.replace("v1", "{rig.image}"))
  }

  stack_file([lan, data_disk] + entries.map(entry => entry[..]))
}

fn Move.had(self, seat: Int, disk: Int) -> Bool {
  not is_rare(@before[seat].is_absent) and (@holders[disk].0 == seat or @holders[disk].1 == seat)
}

pub fn Move.old_file(self) -> Text { file_of(@before, false, (seat, disk) => @had(seat, disk)) }

pub fn Move.new_file(self) -> Text {
  rigs = seats.map(seat => {
    (was, now) = (@before[seat], @after[seat])
    if @keeps_fixed_parts[seat] { Rig { ..now, image: was.image, peers: was.peers } } else { now }
  })

  file_of(rigs, @is_reversed, (seat, disk) => @owners[disk] == seat)
}

pub data Transfer { disk: Text, holder: Text, receiver: Text }

// `survivors` has the names of the machines that aren't replaced.
pub fn Move.transfers(self, survivors: [Text]) -> List<Transfer> {
  disks.flat_map(disk => {
    owner = @owners[disk] else return []
    if is_rare(@after[owner].is_absent) { return [] }
    if @had(owner, disk) and survivors.has("m{owner}") { return [] }
    seats
      .filter(seat => @had(seat, disk))
      .map(seat => Transfer { disk: "d{disk}", holder: "m{seat}", receiver: "m{owner}" })
  })
}

// The lines that a plan has for these, in no particular order.
pub fn lines_for(transfers: [Transfer]) -> List<Text> {
  detaches = transfers.group_by(each => (each.holder, each.receiver)).map(((holder, _), group) => {
    "< detach {disk_list(group)} from machine {holder} ({holder}-1)"
  })

  detaches + transfers
    .group_by(each => each.receiver)
    .map((receiver, group) => { "> attach {disk_list(group)} to machine {receiver}" })
}

fn disk_list(transfers: [Transfer]) -> Text {
  "[{Set.of(transfers.map(each => each.disk)).keys().sorted().join(", ")}]"
}
