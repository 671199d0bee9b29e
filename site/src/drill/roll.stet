// One person's roll call: which of their guests they know, and whom to ask about next.
import json { Json }
import random
import ../kinship/family { Family }
import ../kinship/terms { Term }
import ../kinship/tree { Id, Tree }
import ./guests { Guest }

const streak_to_learn = 2

pub table Standing | label: Str {
  not_asked        | "not asked"
  learning         | "learning"
  known            | "known"
}

// What someone was to "me" at the last answer that set their standing, and how many right answers
// were still to go.
data Mark is Json { terms: List<Term>, to_go: Int } where 0 <= to_go <= streak_to_learn

// A first answer about someone and "me". "I'm not sure" is one that isn't right.
pub data Reply { me: Id, guest: Guest, is_right: Bool, is_roll_call: Bool }

pub type Roll {
  // A mark that no longer holds is kept, since Undo may make it hold again.
  marks: Map<Id, Mark> = Map(),
  // The roll call's answers are numbered from 1, and this has each guest's latest.
  turns: Map<Id, Int> = Map(),
  answers: Int = 0,
}
  claim @answers >= 0 and every _, turn in @turns { 1 <= turn <= @answers }

pub Roll is Json

pub fn Roll.new() -> Roll { Roll {} }

// How many right answers are to go, or none for a guest who is "not asked".
pub fn Roll.to_go(self, guest: Guest) -> Int? {
  claim (result is not none)
    == (@marks.get(guest.id) is some(mark)
      and every term: Term { mark.terms.has(term) == guest.terms.has(term) })

  mark = try @marks.get(guest.id)
  holds =
    mark.terms.all(term => guest.terms.has(term)) and guest.terms.all(term => mark.terms.has(term))
  if holds { mark.to_go } else { none }
}

pub fn Roll.standing(self, guest: Guest) -> Standing {
  match @to_go(guest) {
    none => :not_asked
    some(0) => :known
    some(_) => :learning
  }
}

pub fn Roll.knows(self, guest: Guest) -> Bool { @standing(guest) == :known }

// The lower it is, the longer they've gone without a roll call answer. It's 0 if they've had none.
pub fn Roll.turn(self, id: Id) -> Int { @turns.get(id) else 0 }

// Whether this is what `before` should become after a reply.
pub spec fn Roll.has_heard(self, before: Roll, reply: Reply) -> Bool {
  (id, left) = (reply.guest.id, before.to_go(reply.guest))
  wanted: Int? = match (reply.is_right, reply.is_roll_call) {
    (false, _) => 2
    (true, false) => left
    (true, true) => if left == 2 { 1 } else { 0 }
  }

  // A roll call answer sends its guest behind everyone else, and nothing else changes the order.
  @to_go(reply.guest) == wanted
    and (every other: Guest { other.id == id or @to_go(other) == before.to_go(other) })
    and (every other: Id { other == id or @turn(other) == before.turn(other) })
    and if reply.is_roll_call {
      every other: Id { other == id or @turn(other) < @turn(id) }
    } else {
      @turn(id) == before.turn(id)
    }
}

pub fn Roll.hear(edit self, reply: Reply) {
  claim @has_heard(old self, reply)

  // Nobody comes to be known but by a right answer in the roll call, as what they were at the time.
  claim every guest: Guest {
    if @knows(guest) and not (old self).knows(guest) {
      reply.is_right
        and reply.is_roll_call
        and guest.id == reply.guest.id
        and every term: Term { guest.terms.has(term) == reply.guest.terms.has(term) }
    }
  }

  Guest { id, terms } = reply.guest
  if not reply.is_right {
    @marks[id] = Mark { terms, to_go: streak_to_learn }
  } else if reply.is_roll_call {
    @marks[id] = Mark {
      terms,
      to_go: if @to_go(reply.guest) is some(left) and left > 0 { left - 1 } else { 0 },
    }
  }

  if reply.is_roll_call {
    @answers += 1
    @turns[id] = @answers
  }
}

// Clears the standings. The order stays, so that starting again skips nobody.
pub fn Roll.start_again(edit self) {
  claim every guest: Guest { @standing(guest) == :not_asked }
  claim every id: Id { @turn(id) == (old self).turn(id) }

  @marks.clear()
}

// Whom to ask about. Those with no answer yet are in an order that goes by `shuffle`.
pub fn Roll.due(self, guests: [Guest], shuffle: Int) -> Id? {
  claim (result is none) == guests.all(guest => @knows(guest))
  claim if result is some(id) {
    guests.any(guest => guest.id == id and not @knows(guest))
      and every other in guests { @knows(other) or @turn(id) <= @turn(other.id) }
  }

  guests
    .filter(guest => not @knows(guest))
    .min_by(guest => (@turn(guest.id), lot(shuffle, guest.id)))?.id
}

fn lot(shuffle: Int, id: Id) -> u64 {
  var rng = random.stream(shuffle, id)
  rng.next()
}

pub fn Roll.count_known(self, guests: [Guest]) -> Size { guests.count(guest => @knows(guest)) }

pub fn Roll.is_ready(self, guests: [Guest]) -> Bool {
  claim result == (guests.size > 0 and @count_known(guests) == guests.size)

  not guests.is_empty() and guests.all(guest => @knows(guest))
}

// Whether someone's standing was set to "known" when they were just what they are to me now.
spec fn Roll.knows_as_they_are(self, tree: Tree, id: Id, me: Id) -> Bool {
  @marks.get(id) is some(mark)
    and mark.to_go == 0
    and (Guest { id, terms: mark.terms }).is_true_to(tree, me)
}

proof fn a_standing_goes_by_the_true_terms(roll: Roll, tree: Tree, guest: Guest, me: Id) {
  require guest.is_true_to(tree, me)
  claim roll.knows(guest) == roll.knows_as_they_are(tree, guest.id, me)
}

pub proof fn ready_means_that_every_guest_is_known(roll: Roll, family: Family, me: Id) {
  require family.me == me

  spec listed = guests.of(family).guests
  claim roll.is_ready(listed)
    == ((any id: Id { guests.is_guest(family, id) }) and every id: Id {
      if guests.is_guest(family, id) { roll.knows_as_they_are(family.tree, id, me) }
    })

  prove every guest in listed { guests.is_guest(family, guest.id) }
  prove every guest in listed {
    roll.knows(guest) == roll.knows_as_they_are(family.tree, guest.id, me)
  } by {
    a_standing_goes_by_the_true_terms(roll, family.tree, guest, me)
  }

  if listed.first_where(guest => not roll.knows(guest)) is some(unknown) {
    prove guests.is_guest(family, unknown.id)
      and not roll.knows_as_they_are(family.tree, unknown.id, me)
  }
}

// The harm in a wrong order: that the guest who has just been asked is asked again, while another
// who isn't known is still waiting. This is here to be proved, and the page doesn't call it.
pub fn nobody_is_passed_over(roll: Roll, reply: Reply, all: [Guest], shuffle: Int) -> Bool {
  claim result

  var after = copy roll
  after.hear(reply)
  is_another_waiting = all.any(other => other.id != reply.guest.id and not roll.knows(other))
  not (reply.is_roll_call and is_another_waiting and after.due(all, shuffle) == reply.guest.id)
}
