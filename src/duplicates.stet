// Finds the emails that were saved more than once. A mailing list or a mail program may have
// rewritten a duplicate's headers, which mustn't double an extra.

import graph { UnionFind }
import time { Date }
import unicode
import ./emails { Email }
import ./instructions { Instruction }

data Sending { sender: Text, at: Moment, day: Date?, instructions: List<Instruction> }

// For each email, the position where it was first saved. Two duplicates may be linked only by a
// third, which shares its Message-ID with one and its sender with the other.
pub fn first_saves(saved: [Email]) -> List<Size> {
  claim result.size == saved.size
  claim every i in 0..saved.size {
    may_stand_for(saved, result[i], i) and result[result[i]] == result[i]
  }

  claim every i in 0..saved.size {
    every j in 0..i {
      if is_same_email(saved[j], saved[i]) { result[j] == result[i] }
    }
  }

  (by_sending, by_id) = first_matches(saved)
  var groups = UnionFind()
  for at in 0..saved.size {
    invariant every i in 0..saved.size {
      first = groups.smallest_in_set(i)
      may_stand_for(saved, first, i) and groups.smallest_in_set(first) == first
    }

    invariant every i in 0..at {
      groups.smallest_in_set(i) == groups.smallest_in_set(by_sending[i])
        and groups.smallest_in_set(i) == groups.smallest_in_set(by_id[i])
    }

    _ = groups.union(by_sending[at], at)
    _ = groups.union(by_id[at], at)
  }

  groups.labels(saved.size)
}

// For each email, the position of the first that was sent alike, and of the first with its
// Message-ID.
fn first_matches(saved: [Email]) -> (List<Size>, List<Size>) {
  claim result.0.size == saved.size and result.1.size == saved.size
  claim every i in 0..saved.size { may_stand_for(saved, result.0[i], i) }
  claim every i in 0..saved.size { may_stand_for(saved, result.1[i], i) }
  claim every i in 0..saved.size {
    every j in 0..i {
      if is_same_email(saved[j], saved[i]) {
        result.0[j] == result.0[i] or result.1[j] == result.1[i]
      }
    }
  }

  sendings = saved.map(email => some(sending_of(email)))
  ids = saved.map(email => email.message_id.map(id => (id, email.instructions)))
  (first_positions(sendings), first_positions(ids))
}

// A Date header that's rewritten in another zone may give another day.
fn sending_of(email: Email) -> Sending {
  has_extra = email.instructions.any(instruction => instruction.extra_date() is not none)
  Sending {
    sender: unicode.fold_simple(email.source.sender),
    at: email.sent_at,
    day: if has_extra { none } else { email.source.sent },
    instructions: email.instructions,
  }
}

// Where each key first comes. One that's missing matches no other.
fn first_positions<K: Key + Copy>(keys: [K?]) -> List<Size> {
  claim result.size == keys.size
  claim every i in 0..keys.size { is_first_position(result[i], i, keys) }

  var first = Map<K, Size>(), positions = List<Size>()
  for at, key in keys {
    invariant positions.size == at
    invariant every i in 0..at { is_first_position(positions[i], i, keys) }
    invariant every known, i in first { i < at and keys[i] == known }
    invariant every i in 0..at {
      if keys[i] is some(known) { first.get(known) is some(j) and j <= i }
    }

    positions.push(if key is some(known) { first.get_or_insert(known, at) } else { at })
  }

  positions
}

spec fn is_first_position<K: Equal>(first: Int, at: Int, keys: [K?]) -> Bool {
  0 <= first <= at < keys.size
    and if keys[at] is none {
      first == at
    } else {
      keys[first] == keys[at] and every j in 0..first { keys[j] != keys[at] }
    }
}

pub spec fn is_same_email(a: Email, b: Email) -> Bool {
  gives_extra = any each in a.instructions {
    each.action is :change(changes) and changes.extra is not none
  }

  is_sent_alike = unicode.fold_simple(a.source.sender) == unicode.fold_simple(b.source.sender)
    and a.sent_at == b.sent_at
    and (gives_extra or a.source.sent == b.source.sent)
  a.instructions == b.instructions
    and (is_sent_alike or (a.message_id is not none and a.message_id == b.message_id))
}

pub spec fn has_twin(saved: [Email], at: Int) -> Bool {
  0 <= at < saved.size
    and any other in 0..saved.size { other != at and is_same_email(saved[other], saved[at]) }
}

// An email only gives way to an earlier one that asks for the same, and never if it's like no
// other.
pub spec fn may_stand_for(saved: [Email], first: Int, at: Int) -> Bool {
  0 <= first <= at < saved.size
    and saved[first].instructions == saved[at].instructions
    and (first == at or (has_twin(saved, first) and has_twin(saved, at)))
}
