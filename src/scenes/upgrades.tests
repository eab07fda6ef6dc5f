// Starting on a database that an earlier release left.
import sql
import ../club { admin, answer, back, next_step, with_token }
import ../main { with_server }

with main

test "a token that an earlier release gave the first admin is ended" {
  inserts: List<Sql> = ["update account set token_hash = sha256('an earlier token')"]
  with_server(:first_with_accounts, inserts, () => {
    expect with_token("old", "an earlier token").get("/vans").status() == 401
    expect admin().get("/vans").status() == 200
  })
}

test "a job from before there were limits has none, and replies as it did" {
  inserts: List<Sql> = [
    """
      insert into account (name, role, token_hash) values ('ann', 'mechanic', sha256('a token'));
      insert into van (name, tools) values ('Van 7', array[]::text[]);
      insert into document values (1, 'guide', 'old', 'Old', 1, 0);
      insert into revision values (1, 1, 1, '\{"guide":\{"title":"Old","start":"a","steps":
        \{"a":\{"type":"end","text":"Done","outcome":"repaired"}}}}', 1);
      insert into job values (1, 2, 1, 'old', 1, array[1], 'open', now())
      """,
  ]
  with_server(:before_time_limits, inserts, () => {
    job = with_token("ann", "a token").get("/jobs/1")
    expect not job.contains("time_limit")
    expect job.json_at("estimate")
      == `{"repair_percent":100,"minutes_left":0,"recommend_tow":false}`
  })
}

test "a job that was open before there was a way back can go back" {
  inserts: List<Sql> = [
    """
      insert into account (name, role, token_hash) values ('ann', 'mechanic', sha256('a token'));
      insert into van (name, tools) values ('Van 7', array[]::text[]);
      insert into document values (1, 'guide', 'old', 'Old', 1, 0);
      insert into revision values (1, 1, 1, '\{"guide":\{"title":"Old","start":"a","steps":\{
        "a":\{"type":"check","text":"Look","minutes":5,"results":\{"ok":"b"}},
        "b":\{"type":"end","text":"Done","outcome":"repaired"}}}}', 1);
      insert into job values (1, 2, 1, 'old', 1, array[1], 'open', now());
      insert into entry values (1, 1, 'a', '\{"result":"ok"}', 60, now())
      """,
  ]
  with_server(:before_going_back, inserts, () => {
    expect next_step(answer(with_token("ann", "a token"), 1, [back])) == "3: check a"
  })
}
