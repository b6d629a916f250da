stet 55 sha384:26ddffcae810c9e652173bd82c143449b901fbec22662ef3d37be99e9c436ea6b13803723d2f2c6d0cbd96cded67af8a

// All that this program may access. If its code needs more, stet check says what to add.
limits src/main.stet
  may listen on ($HOST or 127.0.0.1):($PORT or 8080)
  may connect to $DATABASE_URL
  may read /etc/localtime, /usr/share/zoneinfo

  // One file says which rows a statement can reach. Plain SQL can reach any (stet doc POSTGRES).
  only src/access may use server/tables
  nobody may use db.unchecked

  // An opt-out could read any estimator's rows. This one only puts their own name on a quote.
  only src/quotes may use members_sql.member_names

  // This one lets the admin whom ADMIN_NAME names change another admin's account.
  only src/head_admin may use members.allowed_by_app

  // These give older quotes their search keys at startup. main.stet claims that nothing else does.
  only src/access may use owned.Whole.any_owner_read, owned.Whole.any_owner_insert
  nobody may use other opt-outs
