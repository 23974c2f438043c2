// A slow, plain model of which resources survive a change of file. It uses none of the program's
// code.
import json

pub type Slot = Int where 0 <= it < 5
pub type Sort = absent | disk | machine | load_balancer

// A resource in few enough bits that two drafts often agree. It links to those in `links` that come
// before it.
pub data Draft {
  sort: Sort,
  is_on_second_network: Bool,
  fixed: Bool,  // the image, the port, or whether a disk is large
  free: Bool,   // the size, or whether a disk is protected
  links: [Bool; 5],
}

// `is_reversed` turns the order of the slots round, and so the direction of the links.
pub data Design { ranges: [Bool; 2], drafts: [Draft; 5], is_reversed: Bool }

pub type Edit =
  | range(is_second: Bool)
  | fixed(Slot)
  | free(Slot)
  | link(Slot, Slot)
  | redraft(Slot, Draft)
  | reverse

pub fn Design.change(edit self, change: Edit) {
  match change {
    :range(is_second) => @ranges[bit(is_second)] = not @ranges[bit(is_second)]
    :fixed(slot) => @drafts[slot].fixed = not @drafts[slot].fixed
    :free(slot) => @drafts[slot].free = not @drafts[slot].free
    :link(from, to) => @drafts[from].links[to] = not @drafts[from].links[to]
    :redraft(slot, draft) => @drafts[slot] = draft
    :reverse => @is_reversed = not @is_reversed
  }
}

fn bit(flag: Bool) -> Int {
  if flag { 1 } else { 0 }
}

fn Design.linked(self, from: Int, sorts: [Sort]) -> List<Int> {
  [0, 1, 2, 3, 4].filter(to => {
    is_earlier = if @is_reversed { to > from } else { to < from }
    is_earlier and @drafts[from].links[to] and sorts.has(@drafts[to].sort)
  })
}

fn Design.peers(self, from: Int) -> List<Int> { @linked(from, [:machine, :load_balancer]) }

fn name_list(slots: [Int]) -> List<Text> { slots.map(slot => "s{slot}") }

pub fn Design.file(self) -> Text {
  var resources = json.object()
  for at, is_wide in @ranges {
    network = json.object().put("kind", "network").put("cidr", "10.0.0.0/{16 - bit(is_wide)}")
    resources = resources.raw("n{at}", network.finish())
  }

  for slot, draft in @drafts {
    common = json.object()
      .put("kind", draft.sort.name)
      .put("network", "n{bit(draft.is_on_second_network)}")
    resource = match draft.sort {
      :absent => continue
      :disk => common.put("size_gb", 1 + bit(draft.fixed)).put("protected", draft.free)
      :machine => common
        .put("image", "{draft.fixed}")
        .put("size", "{draft.free}")
        .put("disks", name_list(@linked(slot, [:disk])))
        .put("peers", name_list(@peers(slot)))
      :load_balancer =>
        common.put("port", 80 + bit(draft.fixed)).put("backends", name_list(@peers(slot)))
    }

    resources = resources.raw("s{slot}", resource.finish())
  }

  json.object().put("stack", "shop").raw("resources", resources.finish()).finish()
}

fn survives(slot: Int, before: Design, after: Design, asked: [Text]) -> Bool {
  (was, now) = (before.drafts[slot], after.drafts[slot])
  network = bit(now.is_on_second_network)
  if was.sort != now.sort or was.is_on_second_network != now.is_on_second_network { return false }
  if before.ranges[network] != after.ranges[network] { return false }
  if asked.has("s{slot}") or asked.has("n{network}") { return false }
  match now.sort {
    :absent => false
    :disk => now.fixed or not was.fixed
    :load_balancer => was.fixed == now.fixed
    :machine => was.fixed == now.fixed
      and before.peers(slot) == after.peers(slot)
      and after.peers(slot).all(peer => survives(peer, before, after, asked))
  }
}

fn is_only_shrunk(slot: Int, before: Design, after: Design) -> Bool {
  var large = after
  large.drafts[slot].fixed = true
  after.drafts[slot].sort is :disk
    and not survives(slot, before, after, [])
    and survives(slot, before, large, [])
}

fn Design.is_attached(self, slot: Int) -> Bool {
  [0, 1, 2, 3, 4].any(user => @drafts[user].sort is :machine and @linked(user, [:disk]).has(slot))
}

// The names that keep their resource, or none if the change has to be refused. `asked` has the
// names that are given to --replace.
pub fn survivors(before: Design, after: Design, asked: [Text] = []) -> List<Text>? {
  var names = [0, 1].filter(at => before.ranges[at] == after.ranges[at]).map(at => "n{at}")
  names.retain(name => not asked.has(name))
  for slot, was in before.drafts {
    now = after.drafts[slot]
    if survives(slot, before, after, asked) {
      names.push("s{slot}")
    } else if was.sort is :disk and (was.free or (now.sort is :disk and now.free)) {
      return none
    } else if before.is_attached(slot) and survives(slot, before, after, []) {
      return none
    } else if before.is_attached(slot)
        and is_only_shrunk(slot, before, after)
        and not asked.has("s{slot}") {
      return none
    }
  }

  names
}

pub fn Design.names(self) -> List<Text> {
  ["n0", "n1"]
    + [0, 1, 2, 3, 4].filter(slot => @drafts[slot].sort is not :absent).map(slot => "s{slot}")
}
