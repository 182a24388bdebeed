import ./sample { corridor, corridor_parcel, parcel_through, small_firm }

test "contacts are kept after a parcel has moved on" {
  found = contacts(corridor(6), [corridor_parcel(3), parcel_through([1, 2, 1, 0])])
  expect found.map(contact => (contact.person.id, contact.known_by))
    == [(0, [1]), (1, [0, 2]), (2, [1]), (3, [2])]
}

test "a new parcel uncovers only its holder and their acquaintances" {
  expect contacts(corridor(6), [corridor_parcel(3)]).map(contact => contact.person.id) == [0, 1]
}

test "a contact's `known_by` doesn't show the order in which that contact met people" {
  firm = small_firm(6, [(2, 1), (2, 3), (0, 1)])
  found = contacts(firm, [parcel_through([1, 2])])
  expect found.map(contact => (contact.person.id, contact.known_by))
    == [(0, [1]), (1, [0, 2]), (2, [1]), (3, [2])]
}
