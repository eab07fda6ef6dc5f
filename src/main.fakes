// What a file of scenes gets by saying `with main`: the usual fakes, and the server's keys.
import keys { FakeKeys }
import server/scenarios
import ./club { admin_token }

with scenarios

// The test database accepts any client, so its password is empty.
with Keys, KeyChecks =
  FakeKeys.with_keys([("DATABASE_URL", "".bytes), ("ADMIN_TOKEN", admin_token.bytes)])
