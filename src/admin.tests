// What only the admin may do, and that only the server's present ADMIN_TOKEN signs them in.
import sql
import server/db { Db }
import server/scenarios { run_command, start, wait }
import server/test_db
import ./database
import ./main
import ./studio {
  User, add_person, enroll, refusal, tutor, with_old_database, with_server, with_token,
}

with scenarios

// ## Managing tutors

test "a tutor who isn't the admin can't add a tutor, or get another tutor's token" {
  with_server(() => {
    (tess, uma) = (enroll("tess", "tutor"), enroll("uma", "tutor"))
    admin = User { id: 1, client: tutor() }
    rows = test_db.read_rows()
    for reply in [
      add_person("vic", "tutor", tess.client),
      add_person("vic", "tutor", tess.client.with_header("idempotency-key", "k")),
      tess.client.post("/people/{uma.id}/token", ""),
      tess.client.post("/people/{admin.id}/token", ""),
    ] {
      expect refusal(reply) == "403 admin_only"
    }

    expect test_db.read_rows() == rows
    for user in [uma, admin] { expect user.client.get("/me").int_at("id") == user.id }
  })
}

test "the admin adds tutors and replaces anyone else's token" {
  with_server(() => {
    admin = tutor()
    (student, tess) = (enroll("ann"), enroll("tess", "tutor"))
    expect refusal(admin.post("/people/1/token", "")) == "409 admin_token"
    expect admin.get("/me").int_at("id") == 1

    expect add_person("uma", "tutor", admin).status() == 201
    for user in [student, tess] {
      expect admin.post("/people/{user.id}/token", "").status() == 201
      expect user.client.get("/me").status() == 401
    }

    expect admin.post("/people/99/token", "").status() == 404
  })
}

// ## Signing in

fn is_admins_token_stored() -> Bool {
  not test_db.rows("select id from person where id = 1 and token_hash is not null").is_empty()
}

test "the server only starts with an ADMIN_TOKEN of at least 16 bytes" {
  test_db.run(main.main, database.Migrations.steps, autostart: false, () => {
    for setting in ["", "ADMIN_TOKEN={"x".repeat(15)}"] {
      ended = run_command(setting)
      expect ended.exit_code == 2 and ended.stderr.contains("ADMIN_TOKEN")
    }

    start(["ADMIN_TOKEN={"x".repeat(16)}"])
    wait(10s)  // Without autostart, `start` returns before the server listens.
    expect with_token("admin", "x".repeat(16)).get("/me").int_at("id") == 1
  })
}

test "the admin can't get a token that would outlast ADMIN_TOKEN" {
  with_server(() => {
    expect refusal(tutor().post("/people/1/token", "")) == "409 admin_token"
    expect not is_admins_token_stored()

    start(["ADMIN_TOKEN=the-admin-token-after-a-leak"])
    expect tutor().get("/me").status() == 401
    expect with_token("admin", "the-admin-token-after-a-leak").get("/me").int_at("id") == 1
  })
}

// Each person's token is "an-earlier-token-of-" and their name.
const old_rows: Sql = """
  insert into person (name, role) values ('ann', 'student'), ('tess', 'tutor');
  update person set token_hash = sha256(convert_to('an-earlier-token-of-' || name, 'UTF8'))
  """

test "a token that an earlier build gave person 1 is refused, and everyone else's still works" {
  with_old_database(:before_admins_token_ended, rows: old_rows, () => {
    for (name, id) in [("ann", 2), ("tess", 3)] {
      expect with_token(name, "an-earlier-token-of-{name}").get("/me").int_at("id") == id
    }

    thief = with_token("thief", "an-earlier-token-of-admin")
    expect thief.get("/me").status() == 401 and add_person("vic", "tutor", thief).status() == 401
    expect tutor().get("/people").int_at("items.size") == 3

    // It's gone, so an earlier build would refuse it too.
    expect not is_admins_token_stored()
  })
}

test "a token that an earlier build gives person 1 after the upgrade is refused too" {
  with_server(() => {
    expect tutor().get("/me").status() == 200
    with db.Pool = db.new_pool(), Db = test_db.of_scene() {
      db.transaction(tx => {
        tx.must_change(
          db.unchecked("update person set token_hash = sha256('a-later-token-of-admin')")
        )
      })
    }

    expect with_token("thief", "a-later-token-of-admin").get("/me").status() == 401
  })
}
