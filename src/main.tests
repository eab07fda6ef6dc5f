// Starts a scene, which is a test of the real server beside a database, on a simulated network and
// clock. scenes/ has a file of them for each subject, and club.tests has their helpers.
import sql
import server/db { Schema }
import server/test_db
import ./random_days

with main

// The migrations that a database has had before the server starts on it, and runs the rest.
pub table Release     | migrations: Size? {
  first_with_accounts | 3     // Up to create_account. The first admin could be given a token.
  before_time_limits  | 24    // Up to first_admin_has_no_stored_token.
  before_going_back   | 25    // Up to add_job_time_limit.
  current             | none  // All of them.
}

// `inserts` add the rows that the release left in its database.
pub fn with_server(
  release: Release = :current,
  inserts: [Sql] = [],
  settings: [Str] = [],
  scene: fn(),
) {
  steps = database.Migrations.steps
  migrated = steps[..(release.migrations else steps.size)]
  test_db.run(main, migrated, settings: settings, inserts: inserts, scene)
}

test "a random day at the club agrees with the model" (seed: u32) {
  set_time_limit(5m)
  with_server(() => random_days.play(seed))
}
