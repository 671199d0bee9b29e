// Labels for the ways in which two people are related, to choose among in Look up.
import ./family { Family }
import ./ties { Tie }
import ./tree { Id }
import ./working

// Double cousins have the same word twice, so those are told apart by where their lines meet. Ways
// that meet at the same person, too, are told apart by everyone along them.
pub fn labels_for(family: Family, ways: [Tie]) -> List<Text> {
  plain = ways.map(tie => family.word_for(tie))
  by_top = told_apart(plain, i => "{plain[i]}, through {family.name(ways[i].subject.top())}")
  told_apart(by_top, i => "{plain[i]}, along {working.names(family, people_along(ways[i]))}")
}

// Up the subject's line, and down the other's.
fn people_along(tie: Tie) -> List<Id> {
  Set.of(tie.subject.line + tie.other.line.reversed()).keys()
}

// Keeps each label that's the only one of its kind, and asks for a longer one for the rest.
fn told_apart(labels: [Text], longer: fn(Int) -> Text) -> List<Text> {
  var counts = Map<Text, Int>()
  for label in labels { counts.get_or_insert(label, 0) += 1 }
  List.filled_by(labels.size, i => if counts.get(labels[i]) == 1 { labels[i] } else { longer(i) })
}
