import server/scenarios { anonymous }
import ./newsroom { log_in, with_server }

with scenarios

test "only a member can start a story" {
  with_server(() => {
    expect anonymous().post("/stories", `{"title":"Fire"}`).status() == 401
    expect log_in("chief").post("/stories", `{"title":"Fire"}`).text_at("title") == "Fire"
  })
}
