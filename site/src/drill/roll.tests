const cousin = Term { role: :cousin(1, 0) }
const aunt = Term { role: :aunt(1), bond: :in_law }
const ed = Guest { id: 7, terms: [cousin] }

type Answer = right | wrong | right_elsewhere | wrong_elsewhere

fn Roll.give(edit self, guest: Guest, answer: Answer) {
  is_right = answer is :right | :right_elsewhere
  @hear(Reply { me: 0, guest, is_right, is_roll_call: answer is :right | :wrong })
}

fn standing_after(answers: [Answer]) -> Standing {
  var roll = Roll()
  for answer in answers { roll.give(ed, answer) }
  roll.standing(ed)
}

test standing_after {
  [:right_elsewhere]                         => :not_asked
  [:right]                                   => :known
  [:wrong, :right]                           => :learning
  [:wrong, :right, :right]                   => :known
  [:wrong, :right, :right_elsewhere]         => :learning
  [:wrong, :right, :wrong_elsewhere, :right] => :learning
  [:right, :wrong_elsewhere]                 => :learning
}

test "a standing holds for just the same terms, in any order, and comes back with them" {
  var roll = Roll()
  roll.give(Guest { ..ed, terms: [cousin, aunt] }, :right)
  expect roll.standing(ed) == :not_asked
  expect roll.standing(Guest { ..ed, terms: [aunt, cousin] }) == :known
  roll.give(ed, :wrong)
  expect roll.standing(Guest { ..ed, terms: [cousin, aunt] }) == :not_asked
}

test "with no guests, nobody is due, and I'm not ready" {
  expect Roll().due([], 0) is none and not Roll().is_ready([])
}

test "any guest can be the first, by the shuffle" {
  guests = List.filled_by(4, id => Guest { ..ed, id })
  expect Set.of(List.filled_by(40, shuffle => Roll().due(guests, shuffle))).size == 4
}

type Few = Int where 0 <= it <= 3

type Deed =
  | call(is_right: Bool)
  | elsewhere(Few, is_right: Bool)
  | relink(Few)
  | start_again
  | reload

// The model keeps the guests in a line, and each one's answers since the last wrong one as letters.
test "the standings and the order of the roll call agree with a plain model" (
  deeds: List<Deed>,
  shuffle: Int,
) {
  var roll = Roll(), guests = List.filled_by(4, id => Guest { ..ed, id })
  var line = List<Id>(), notes = Map<Id, (List<Term>, Text)>()
  for deed in deeds {
    letters = guests.map(
      guest => if notes.get(guest.id) is some((terms, said)) and terms == guest.terms {
        said
      } else {
        ""
      }
    )
    standings = letters.map(said => match said {
      "" => Standing.not_asked
      "W" | "WR" => :learning
      else => :known
    })

    waiting = guests.map(guest => guest.id).filter(id => standings[id] != :known)
    expect guests.map(guest => roll.standing(guest)) == standings
    expect roll.is_ready(guests) == waiting.is_empty()
      and roll.count_known(guests) == 4 - waiting.size

    due = roll.due(guests, shuffle)
    if waiting.all(id => line.has(id)) {
      expect due == line.first_where(id => waiting.has(id))
    } else {
      expect due is some(id) and waiting.has(id) and not line.has(id)
    }

    match deed {
      :call(is_right) => if due is some(id) {
        roll.give(guests[id], if is_right { :right } else { :wrong })
        notes[id] = (guests[id].terms, if is_right { "{letters[id]}R" } else { "W" })
        line = line.filter(other => other != id) + [id]
      }
      :elsewhere(id, true) => roll.give(guests[id], :right_elsewhere)
      :elsewhere(id, false) => {
        roll.give(guests[id], :wrong_elsewhere)
        notes[id] = (guests[id].terms, "W")
      }
      :relink(id) => guests[id].terms = if guests[id].terms.size == 1 {
        [cousin, aunt]
      } else {
        [cousin]
      }
      :start_again => {
        roll.start_again()
        notes.clear()
      }
      :reload => roll = json.decode<Roll>(json.encode(roll))
    }
  }
}
