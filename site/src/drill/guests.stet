// Who's coming to the reunion, and what each of them is to "me".
import ../kinship/descriptions { Describer }
import ../kinship/family { Family }
import ../kinship/terms { Term }
import ../kinship/ties { has_a_term }
import ../kinship/tree { Id, Tree }
import ./round { Round }

// `terms` is all that they are to "me".
pub data Guest { id: Id, terms: List<Term> }

// `strangers` are coming too, but have no term to "me".
pub data GuestList { guests: List<Guest> = [], strangers: List<Id> = [] }

pub spec fn is_guest(family: Family, id: Id) -> Bool {
  family.has(id)
    and family.is_coming(id)
    and family.me is some(me)
    and has_a_term(family.tree, id, me)
}

pub spec fn Guest.is_true_to(self, tree: Tree, me: Id) -> Bool {
  every term: Term { @terms.has(term) == ties.is_true(tree, @id, me, term) }
}

pub fn traced(tree: Tree, id: Id, me: Id) -> Guest {
  claim result.id == id and result.is_true_to(tree, me)
  claim result.terms.is_empty() == not has_a_term(tree, id, me)

  Guest { id, terms: Set.of(ties.between(tree, id, me).map(tie => tie.term(tree))).keys() }
}

pub fn of(family: Family) -> GuestList {
  claim every id: Id {
    result.guests.any(guest => guest.id == id) == is_guest(family, id)
  }

  claim if family.me is some(me) {
    every guest in result.guests { guest.is_true_to(family.tree, me) }
  }

  claim if family.me is some(me) {
    every id: Id {
      result.strangers.has(id)
        == (id != me and family.has(id) and family.is_coming(id) and not is_guest(family, id))
    }
  }

  me = family.me else return GuestList {}
  others = family.coming().filter(id => id != me).map(id => traced(family.tree, id, me))
  GuestList {
    guests: others.filter(each => not each.terms.is_empty()),
    strangers: others.filter(each => each.terms.is_empty()).map(each => each.id),
  }
}

// Someone who's described is no guest. No question can be about the two, and no answer is right.
pub proof fn a_description_stays_out_of_the_drill(describer: Describer, subject: Id, other: Id) {
  family = describer.family
  claim if describer.describe(subject, other) returns found and not found.is_empty() {
    (family.me != other or not is_guest(family, subject))
      and (every asked: Round {
        not asked.fits(family.tree) or asked.subject != subject or asked.other != other
      })
      and every term: Term { not round.is_right_answer(family.tree, subject, other, term) }
  }
}
