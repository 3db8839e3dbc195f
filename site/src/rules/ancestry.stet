// Shows that attachments make no loop. Each part then has more carriers than the part that it's
// attached to, which can't be so all the way round a loop.
import ./drawing { Part, PartId, max_parts }

fn carrier_of(parts: [Part], id: PartId) -> PartId? {
  for part in parts {
    if part.id == id { return part.carrier() }
  }

  none
}

// How many parts carry this one. In a loop there's no end to them, so the count stops at max_parts.
pub fn carrier_count(parts: [Part], id: PartId) -> Int {
  claim never panics
  claim result == counted(parts, id, max_parts)

  var reached = id
  for count in 0..max_parts {
    invariant counted(parts, id, max_parts) == count + counted(parts, reached, max_parts - count)

    reached = carrier_of(parts, reached) else return count
  }

  max_parts
}

spec fn counted(parts: [Part], id: PartId, limit: Int) -> Int {
  claim 0 <= result <= max(limit, 0)

  if limit <= 0 { return 0 }
  carrier = carrier_of(parts, id) else return 0
  1 + counted(parts, carrier, limit - 1)
}

pub spec fn has_no_loop(parts: [Part]) -> Bool {
  every part in parts {
    if part.attached_to is some(shape) {
      carrier_count(parts, shape.part) < carrier_count(parts, part.id)
    }
  }
}

pub spec fn have_own_ids(parts: [Part]) -> Bool {
  every later in 0..parts.size {
    every earlier in 0..later { parts[earlier].id != parts[later].id }
  }
}

// Any way to rank the parts will do, if it puts each one after the part that it's attached to.
pub spec fn is_ranking(parts: [Part], ranks: [Int]) -> Bool {
  ranks.size == max_parts and every part in parts {
    if part.attached_to is some(shape) { ranks[shape.part] < ranks[part.id] }
  }
}

pub spec fn ranks_of(parts: [Part]) -> [Int] {
  claim result.size == max_parts
  claim every id: PartId { result[id] == counted(parts, id, max_parts) }

  range_list(0, max_parts).map(id => counted(parts, id, max_parts))
}

pub proof fn ranking_rules_out_loops(parts: [Part], ranks: [Int]) {
  require have_own_ids(parts), is_ranking(parts, ranks)
  claim has_no_loop(parts)

  prove every part in parts {
    if part.attached_to is some(shape) {
      counted(parts, shape.part, max_parts) < counted(parts, part.id, max_parts)
    }
  } by {
    if part.attached_to is some(shape) { count_ends(parts, ranks, shape.part, max_parts - 1) }
  }
}

// Each step to a carrier passes a rank, so the count ends before the lower ranks run out.
proof fn count_ends(parts: [Part], ranks: [Int], id: PartId, limit: Int) {
  require is_ranking(parts, ranks), below(ranks, ranks[id]) <= limit
  claim counted(parts, id, limit) == counted(parts, id, limit + 1)
  decreases limit

  if carrier_of(parts, id) is some(carrier) { count_ends(parts, ranks, carrier, limit - 1) }
}

spec fn below(ranks: [Int], limit: Int) -> Int { ranks.count(rank => rank < limit) }
