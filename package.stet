stet 55 sha384:26ddffcae810c9e652173bd82c143449b901fbec22662ef3d37be99e9c436ea6b13803723d2f2c6d0cbd96cded67af8a

// All that this program may access.
limits src/main.stet
  may listen on ($HOST or 127.0.0.1):($PORT or 8080)
  may connect to $DATABASE_URL

  // One file says which rows a statement can reach.
  only src/access may use server/tables
  nobody may use db.unchecked

  // Nothing else can change a balance.
  only src/closings may use src/access.editable_closings, src/access.editable_grants
  only src/balances may use src/access.time_off, src/access.all_time_off

  // The library's callers go by the token and role that a request had as it began. Those in
  // src/access look again, in the request's own transaction.
  only src/access may use http.SignedIn.admit, http.Staff.admit, http.MaybeStaff.admit
