// Adds a relative to a family, along with the other links that usually come with one.
import ./family { BadName, Family, max_name_length }
import ./trace { Hop, Way }
import ./tree { Id, Link, Refusal, Tree, max_parents }
import ./words { Gender }

// What the newcomer is to the person whom they're added to.
pub type Kind = parent | partner | child | sibling

// Says that `person` is the newcomer's parent, child or partner.
pub data Attachment { way: Way, person: Id }

// If someone already has this name, it's they who get the links.
pub data Addition {
  name: Text,
  gender: Gender,
  attachments: List<Attachment>,
  is_adoptive: Bool = false,
}

// The link that makes the newcomer this kind of relative. Siblings have none between them.
pub fn required(kind: Kind, person: Id) -> List<Attachment> {
  match kind {
    :parent => [Attachment { way: :child, person }]
    :partner => [Attachment { way: :partner, person }]
    :child => [Attachment { way: :parent, person }]
    :sibling => []
  }
}

// The further links to offer, each with whether it's likely enough to start out ticked.
pub fn suggested(links: Tree, kind: Kind, person: Id) -> List<(Attachment, Bool)> {
  (parents, partners) = (links.parents(person), links.partners(person))
  match kind {
    :parent => {
      couples = parents.map(
        parent => (
          Attachment { way: :partner, person: parent },
          parents.size == 1 and links.partners(parent).is_empty(),
        )
      )
      siblings = Set.of(parents.flat_map(parent => links.children(parent))).keys()
      couples + as_children(links, siblings.filter(id => id != person), parents.size == 1)
    }
    :partner => as_children(links, links.children(person), partners.is_empty())
    :child =>
      partners.map(partner => (Attachment { way: :parent, person: partner }, partners.size == 1))
    :sibling => parents.map(parent => (Attachment { way: :parent, person: parent }, true))
  }
}

// Only those who are short of a parent are offered.
fn as_children(links: Tree, people: [Id], is_likely: Bool) -> List<(Attachment, Bool)> {
  people
    .filter(id => links.parents(id).size < 2)
    .map(person => (Attachment { way: :child, person }, is_likely))
}

// Returns the family with the relative in it, or fails and adds nothing.
pub fn added(original: Family, addition: Addition) -> Family {
  var grown = copy original
  newcomer = grown.named(addition.name) else grown.add_person(addition.name, addition.gender)
  hops = addition.attachments.map(each => Hop { from: newcomer, way: each.way, to: each.person })
  missing = hops.filter(hop => not hop.holds(original.tree))
  if missing.is_empty() and original.has(newcomer) { fail Refusal.already_linked }
  for hop in missing {
    if not grown.has(hop.from) or not grown.has(hop.to) {
      panic("the form offers only people who are there")
    }

    if hop.link() is some(link) {
      grown.add_parent(link, is_adoptive: addition.is_adoptive)
    } else {
      grown.add_couple(hop.from, hop.to)
    }
  }

  grown
}

pub fn explain_name(problem: BadName) -> Text {
  match problem {
    :blank => "Type a name first."
    :too_long => "A name can have up to {max_name_length} characters."
    :taken(name) => "There’s already a {name}. Add a last name or a nickname to tell them apart."
  }
}

pub fn explain_refusal(refusal: Refusal) -> Text {
  match refusal {
    :same_person => "Nobody can be linked to themselves."
    :already_linked => "Those two are linked like that already."
    :too_many_parents => "Someone can have up to {max_parents} parents."
    :own_ancestor => "That would make someone their own ancestor."
    :too_tangled => "That would give someone too many lines of ancestors to trace."
  }
}
