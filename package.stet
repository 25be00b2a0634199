stet 55 sha384:26ddffcae810c9e652173bd82c143449b901fbec22662ef3d37be99e9c436ea6b13803723d2f2c6d0cbd96cded67af8a

// All that this program may access.
limits src/main.stet
  may listen on ($HOST or 127.0.0.1):($PORT or 8080)
  may connect to $DATABASE_URL

  // One file says which rows a statement can reach.
  only src/access may use server/tables
  nobody may use db.unchecked

  // Only these modules can write the class's records, so an experiment can't.
  only src/catalog may use src/access.addable_species, src/access.editable_species
  only src/catalog may use src/access.addable_stages, src/access.editable_stages
  only src/observations may use src/access.own_observations, src/access.deletable_observations
  only src/links may use src/access.pending_links
  only src/links, src/approvals may use src/access.editable_links

  // Nor can it have them write for it.
  only src/main may use src/catalog.stet, src/observations.stet, src/approvals.stet
  only src/main, src/observations, src/approvals may use src/links.stet

  // Names are compared in one way, by names.key.
  only src/names may use unicode.name_key
