// An invented family to practice on. Between them, its people show every kind of relationship: Iris
// is adopted, Finn and Lucy are half siblings, Omar is a stepson, and Zoe is Maya's cousin twice
// over.
import ./family { Family }
import ./roster { Entry, Roster }
import ./tree { Id }

pub const lindqvists = build()

fn build() -> Family {
  people = [
    Entry { name: "Alma", gender: :female, partners: ["Otto"], is_coming: false },
    Entry { name: "Otto", gender: :male, is_coming: false },

    Entry { name: "Walt", gender: :male },
    Entry { name: "Pearl", gender: :female, parents: ["Alma", "Otto"], partners: ["Walt"] },
    Entry { name: "Hugo", gender: :male, parents: ["Alma", "Otto"], partners: ["Inez"] },
    Entry { name: "Inez", gender: :female },

    Entry { name: "Sam", gender: :male },
    Entry { name: "June", gender: :female, parents: ["Pearl", "Walt"], partners: ["Sam"] },
    Entry { name: "Asha", gender: :female },
    Entry { name: "Ray", gender: :male, parents: ["Pearl", "Walt"], partners: ["Lena"] },
    Entry { name: "Lena", gender: :female },
    Entry { name: "Carmen", gender: :female, parents: ["Hugo", "Inez"], partners: ["Luis"] },
    Entry { name: "Luis", gender: :male },
    Entry { name: "Felix", gender: :male, parents: ["Hugo", "Inez"] },

    Entry { name: "Gail", gender: :female },
    Entry { name: "Theo", gender: :male, parents: ["June", "Sam"], partners: ["Kim"] },
    Entry { name: "Kim", gender: :female },
    Entry { name: "Nora", gender: :female, parents: ["June", "Sam"], partners: ["Dev"] },
    Entry { name: "Dev", gender: :male, parents: ["Asha"] },
    Entry { name: "Raj", gender: :male, parents: ["Asha"], partners: ["Iris"] },
    Entry { name: "Iris", gender: :female, adoptive_parents: ["Ray", "Lena"] },
    Entry { name: "Rosa", gender: :female, parents: ["Carmen", "Luis"], partners: ["Jo"] },
    Entry { name: "Jo", gender: :neutral },
    Entry { name: "Marco", gender: :male, parents: ["Felix"] },

    Entry { name: "Finn", gender: :male, parents: ["Gail", "Theo"] },
    Entry { name: "Lucy", gender: :female, parents: ["Theo", "Kim"] },
    Entry { name: "Omar", gender: :male, parents: ["Kim"] },
    Entry { name: "Maya", gender: :female, parents: ["Nora", "Dev"] },
    Entry { name: "Ben", gender: :male, parents: ["Nora", "Dev"] },
    Entry { name: "Zoe", gender: :female, parents: ["Raj", "Iris"] },
    Entry { name: "Eli", gender: :male, parents: ["Rosa", "Jo"] },
    Entry { name: "Tess", gender: :female, parents: ["Marco"] },
  ]

  Roster { people, me: "Maya" }.family() catch _ { panic("the invented family breaks a rule") }
}

pub fn id(name: Str) -> Id {
  lindqvists.named(name) else panic("nobody invented has this name")
}
