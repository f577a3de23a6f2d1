// Definitions and lemmas for the proofs about comparing.stet.

part of uniqueweight

spec fn is_well_formed<Label>(leads: Map<u64, Lead<Label>>, side_count: Int) -> Bool {
  every hash, lead in leads {
    lead.item.hash == hash and 0 <= lead.side < side_count and lead.runner_up <= lead.item.weight
  }
}

spec fn top_weight<Label>(leads: Map<u64, Lead<Label>>, hash: u64) -> Int {
  leads.get(hash)?.item.weight else 0
}

// The item's greatest weight on any side but this one.
spec fn weight_outside<Label>(leads: Map<u64, Lead<Label>>, hash: u64, side: Int) -> Int {
  lead = leads.get(hash) else return 0
  if lead.side == side { lead.runner_up } else { lead.item.weight }
}

// The leads have changed just by an arrival of this weight on this side.
spec fn takes_in<Label>(
  before: Map<u64, Lead<Label>>,
  after: Map<u64, Lead<Label>>,
  hash: u64,
  side: Int,
  weight: Int,
) -> Bool {
  top_weight(after, hash) == max(top_weight(before, hash), weight) and every other: Int {
    weight_outside(after, hash, other)
      == max(weight_outside(before, hash, other), if other == side { 0 } else { weight })
  }
}

spec fn are_leads_of<Label: Key + Ordered + Copy + Owned>(
  leads: Map<u64, Lead<Label>>,
  first: [Sketch<Label>],
  second: [Sketch<Label>],
  cutoff: Priority?,
) -> Bool {
  is_well_formed(leads, if second.is_empty() { 1 } else { 2 }) and every hash: u64 {
    weight_outside(leads, hash, 1) == weight_on(first, hash, cutoff)
      and weight_outside(leads, hash, 0) == weight_on(second, hash, cutoff)
  }
}
