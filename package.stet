stet 55 sha384:26ddffcae810c9e652173bd82c143449b901fbec22662ef3d37be99e9c436ea6b13803723d2f2c6d0cbd96cded67af8a

// All that this program may access. If its code needs more, stet check says what to add.
limits src/main.stet
  may listen on ($HOST or 127.0.0.1):($PORT or 8080)
  may read $APPROVED_MAPS
  may read $BACKUP_SENT
  may read $JOIN_CODES
  // `including` lets an operator link a subfolder to another disk, which they name in MORE_DATA.
  may edit ($DATA or data) including $MORE_DATA
  // Only the job that places the stops may open everyone's homes.
  only src/closing may use src/access.homes_at_closing
  only src/closing may use src/placement.place_stops
  // A booking is read only for its own rider, and made only for one who is served.
  only src/access may use src/seating.Seating.booking
  only src/bookings may use src/seating.Seating.book
  // Only a timetable's own `drop` can take a trip's seats away.
  only src/trips may use src/seating.Seating.set_timetable
  nobody may use saved_state.Tx.skip_proof
