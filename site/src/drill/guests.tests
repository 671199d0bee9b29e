import ../kinship/invented { id, lindqvists }

test "Maya has 27 guests, and two more are coming who have no term to her" {
  found = of(lindqvists)
  expect found.guests.size == 27 and found.strangers == [id("Gail"), id("Omar")]
  expect not found.guests.any(guest => guest.id == id("Alma") or guest.id == id("Maya"))
  expect found.guests.first_where(guest => guest.id == id("Zoe"))?.terms.size == 2
}

test "with no “me”, there are no guests" {
  var family = copy lindqvists
  family.forget_me()
  expect of(family) == GuestList {}
}
