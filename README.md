# Studio teams

An HTTP service on Postgres for an art class whose project teams change midterm.
