// The steps so far, and the positions of those that later ones wait for.
part of plan

type StepList {
  steps: List<Step> = [],
  // Where each declared name's own step is, and each existing resource's.
  by_name: Map<Text, Size> = Map(),
  by_id: Map<Text, Size> = Map(),
  // Where each receiver's attach is, and the receivers of each holder's disks, by its id.
  attaches: Map<Text, Size> = Map(),
  receivers: Map<Text, List<Text>> = Map(),
}
  claim every name, at in @by_name { at < @steps.size and declares(@steps[at], name) }
  claim every step in @steps { not declares(step, step.name) or @by_name.has(step.name) }
  claim every id, at in @by_id { at < @steps.size and acts_on(@steps[at], id) }
  claim every name, at in @attaches { at < @steps.size and attaches_to(@steps[at], name) }
  claim every id, names in @receivers {
    every name in names {
      any step in @steps { hands_over(step, id, name) }
    }
  }

  claim every step in @steps {
    if step.action is :detach(detach) {
      @receivers.get(detach.holder.id) is some(names) and names.has(detach.receiver)
    }
  }

fn StepList.push(edit self, take step: Step) {
  at = @steps.size
  match step.action {
    :keep(resource) | :update(resource, _) => {
      @by_name[step.name] = at
      @by_id[resource.id] = at
    }
    :create(_) => @by_name[step.name] = at
    :detach(detach) => @receivers.get_or_insert(detach.holder.id, []).push(detach.receiver)
    :attach(_, _) => @attaches[step.name] = at
    :delete(resource) => @by_id[resource.id] = at
  }

  @steps.push(step)
}

// Why this name's own step doesn't just keep its resource.
fn StepList.causes_for(self, name: Str) -> [Cause] {
  if @by_name.get(name) is some(at) { @steps[at].causes } else { [] }
}
