// Names the step of the counting at which a wrong answer left the right one.
import ../kinship/terms { Role, Term }

// `distance` says how far from the truth such an answer is, and `title` is for a heading.
pub table Slip       | distance: Int | title: Str {
  bond               | 0             | "The count was right, but not the tie"
  direction          | 1             | "Right pair of words, wrong way round"
  direction_and_bond | 1             | "Wrong way round, and the tie went wrong too"
  mixed_up           | 1             | "Degree and “removed” got mixed up"
  degree             | 2             | "The degree went wrong"
  removed            | 2             | "The “removed” went wrong"
  generations        | 2             | "The generations were miscounted"
  both_counts        | 3             | "The degree and the “removed” both went wrong"
  kind               | 4             | "The two climbs got the wrong name"
}

// Returns none for a right answer.
pub fn in_answer(given: Term, truth: Term) -> Slip? {
  claim (result is none) == given.names(truth)
  claim (result == :bond) == (given.role == truth.role and not given.names(truth))

  if given.names(truth) { return none }
  if given.role == truth.role { return :bond }
  match (given.role, truth.role) {
    (:cousin(degree, removed), :cousin(true_degree, true_removed)) => {
      if degree == true_degree { return :removed }
      if removed == true_removed { return :degree }

      // What was taken from one number was given to the other.
      if i128(degree) + removed == i128(true_degree) + true_removed {
        :mixed_up
      } else {
        :both_counts
      }
    }
    else => if given.role == truth.role.reversed() {
      if given.names(truth.reversed()) { :direction } else { :direction_and_bond }
    } else if given.role.is_like(truth.role) {
      :generations
    } else {
      :kind
    }
  }
}

// The two classic confusions are "first cousin twice removed" for a second cousin once removed, and
// "second cousin" for a first cousin once removed.
pub proof fn confusing_degree_with_removed_is_noticed(degree: u16, removed: u16) {
  truth = Term { role: :cousin(degree, removed) }
  claim if degree != removed {
    in_answer(Term { role: :cousin(removed, degree) }, truth) == :mixed_up
  }

  claim if removed > 0 {
    in_answer(Term { role: :cousin(Int(degree) + removed, 0) }, truth) == :mixed_up
  }
}

// The advice for these slips says that the answer was the other's word, or the right kind of word.
pub proof fn other_slips_are_named_truly(given: Term, truth: Term) {
  slip = in_answer(given, truth)
  claim (slip is some(:direction | :direction_and_bond)) == match (given.role, truth.role) {
    (:ancestor(a), :descendant(b))
      | (:descendant(a), :ancestor(b))
      | (:aunt(a), :niece(b))
      | (:niece(a), :aunt(b)) => a == b
    else => false
  }

  // "The right pair of words" means that it would have been right for the question in reverse.
  claim if slip == :direction { given.names(truth.reversed()) }
  claim if slip == :direction_and_bond { not given.names(truth.reversed()) }

  claim (slip == :generations) == match (given.role, truth.role) {
    (:ancestor(a), :ancestor(b))
      | (:descendant(a), :descendant(b))
      | (:aunt(a), :aunt(b))
      | (:niece(a), :niece(b)) => a != b
    else => false
  }

  // Only two cousin terms have numbers to blame, and they're mixed up only if they add up the same.
  claim match (given.role, truth.role) {
    (:cousin(degree, removed), :cousin(true_degree, true_removed)) => (slip == :mixed_up)
      == (degree != true_degree and degree + removed == true_degree + true_removed)
    else => slip is not some(:mixed_up | :degree | :removed | :both_counts)
  }
}

// Nobody is told that they got a number wrong when they got it right.
pub proof fn a_right_number_is_never_blamed(given: Term, truth: Term) {
  slip = in_answer(given, truth)
  claim if given.role is :cousin(degree, removed)
      and truth.role is :cousin(true_degree, true_removed) {
    (degree != true_degree) == (slip == :degree or slip == :mixed_up or slip == :both_counts)
      and (removed != true_removed)
        == (slip == :removed or slip == :mixed_up or slip == :both_counts)
  }
}
