stet 55 sha384:26ddffcae810c9e652173bd82c143449b901fbec22662ef3d37be99e9c436ea6b13803723d2f2c6d0cbd96cded67af8a

// All that this program may access. If its code needs more, stet check says what to add.
limits src/main.stet
  may listen on ($HOST or 127.0.0.1):($PORT or 8080)
  may connect to $DATABASE_URL

  // One file says which rows a statement can reach. Plain SQL can reach any.
  only src/access may use server/tables
  only src/access may use src/callers.Member.is_tutor
  only src/callers may use src/access.find_token_owner
  only src/marks may use src/access.marks_for_tutor
  only src/works may use src/access.team_drafts, src/access.makers_of_team_drafts
  only src/works may use src/access.makers_of_drafts
  only src/placing may use src/access.drafts_to_pass
  only src/feedback may use src/access.feedback_by, src/access.recipients_chosen_by
  nobody may use db.unchecked

  // These change a whole project, and trust their callers to give them its real seats.
  only src/regroup may use src/placing.place_after_reseating, src/critiques.repair_project
  only src/absences may use src/regroup.save_seats, src/regroup.follow_seats
